import calls { Edit, Seen }
import server/access_test { Customer }
import server/scenarios { TestClient, anonymous }
import server/two_worlds
import ./account { joined, signed_in }
import ./discussion { asks }
import ./fixtures {
  at_closing, at_opening, clarifying, every_four_hours, fridge_notice, new_manager, picking, picks,
  posted,
}
import ./hot_holding { revises, revising, two_hour_limit }
import ./main { play }
import ./people { invited }
import ./posting { Details }
import ./saved/notice_rows { Message }
import ./state { TeamName }
import ./teams
import ./upkeep

// This fails if a user can see or change what's another's, or use what's only for managers. It
// finds each export by itself.
test "each route keeps users apart" with scenarios {
  set_time_limit(5m)
  access_test.run(play, set_up_users, [:shared("/_calls/reset/*")])
}

// Each of these plays a scene twice, changing only a secret, and fails if any route then sends an
// outsider something different.

test "only managers can tell what a member's email address is" with scenarios {
  set_time_limit(5m)
  two_worlds.run(play, worlds => {
    (admin, (bo, _), (_, id)) = (signed_in("admin"), invited("bo"), posted())
    _ = worlds.secretly_either(
      owner: admin,
      outsiders: [bo, anonymous()],
      () => admin.post_call(Server.people.invite("Ann", "ann@example.com", :staff, none)),
      () => admin.post_call(Server.people.invite("Ann", "amy@example.com", :staff, none)),
    )
    expect not picks(bo, id, at_opening)
  })
}

// What a manager can do to a notice while it's on someone's screen.
type Event = nothing | reworded | clarified | archived | readdressed | revised

// A pick that's accepted is meant to tell, so the scene sends its own picks: a choice that's wrong
// in both worlds, and then every choice in a way that's refused.
test "staff can't tell which choice is right, from a wrong pick or a refused one" with scenarios {
  set_time_limit(5m)
  event = each(Event.all)
  two_worlds.run(
    play,
    worlds => {
      ((maya, id), ann, bo, first) = (posted(), joined("ann"), joined("bo"), fridge_notice())
      every_pick = [at_opening, every_four_hours, at_closing].map(it => picking(ann, id, it))
      _ = worlds.secretly_either(
        owner: maya,
        outsiders: [ann, bo, anonymous()],
        () => maya.post_call(Server.posting.update(id, Edit.of(first, first))),
        () => maya.post_call(Server.posting.update(id, Edit.of(first, Details {
          ..first,
          right_choice: at_closing,
        }))),
      )

      // Bo never makes an attempt. Ann does, unless that would stop the rewording.
      expect picks(bo, id, 9) fails _
      if event is not :reworded { expect not picks(ann, id, at_opening) }
      bring_about(event, maya, id)
      if event is :nothing { return }
      for late in every_pick {
        for person in [ann, bo] { expect person.send(late) fails _ }
      }
    },
    except: ["POST /_calls/answering/pick"],
  )
}

fn bring_about(event: Event, manager: TestClient, id: Str) {
  saved = manager.send(Server.posting.details(id))
  var typed = copy saved
  match event {
    :nothing => return
    :clarified => return manager.send(clarifying(manager, id))
    :archived => return manager.send(Server.upkeep.set_archived(id, true))
    :revised => {
      typed.wording.what_changed = "It's clearer."
      _ = manager.send(revising(manager, id, typed))
      return
    }
    :reworded => typed.wording.title = "Fridge log"
    :readdressed => typed.addressing.team_ids = [manager.send(Server.teams.add("Bar"))]
  }

  _ = manager.send(Server.posting.update(id, Edit.of(saved, typed)))
}

test "staff can't tell what a colleague picked" with scenarios {
  set_time_limit(5m)
  two_worlds.run(play, worlds => {
    ((_, id), ann, bo) = (posted(), joined("ann"), joined("bo"))
    (one, other) = (picking(bo, id, at_opening), picking(bo, id, at_closing))
    _ = worlds.secretly_either(
      owner: bo,
      outsiders: [ann],
      () => bo.post_call(one),
      () => bo.post_call(other),
    )
    expect picks(ann, id, every_four_hours)
  })
}

// The counts aren't private rows, so nothing else would stop a new export from showing them.
// Bo's wrong pick marks the notice, unless others have been right first.
test "staff can't tell whether a colleague was right" with scenarios {
  set_time_limit(5m)
  is_first = each(true, false)
  two_worlds.run(play, worlds => {
    ((_, id), ann, bo) = (posted(), joined("ann"), joined("bo"))
    if not is_first {
      fixtures.first_attempts(id, ["cy", "di", "ed", "flo", "gus"], every_four_hours)
    }

    (right, wrong) = (picking(bo, id, every_four_hours), picking(bo, id, at_closing))
    _ = worlds.secretly_either(
      owner: bo,
      outsiders: [ann],
      () => bo.post_call(right),
      () => bo.post_call(wrong),
    )
    expect not picks(ann, id, at_opening)
  })
}

test "staff can't tell whether a colleague has tried" with scenarios {
  set_time_limit(5m)
  two_worlds.run(play, worlds => {
    ((_, id), ann, bo) = (posted(), joined("ann"), joined("bo"))
    wrong = picking(bo, id, at_closing)
    _ = worlds.secretly(owner: bo, outsiders: [ann], () => bo.post_call(wrong))
    expect not picks(ann, id, at_opening)
  })
}

test "a colleague can't pass on the right choice by asking about it" with scenarios {
  set_time_limit(5m)
  two_worlds.run(play, worlds => {
    ((_, id), ann, bo) = (posted(), joined("ann"), joined("bo"))
    _ = worlds.secretly_either(
      owner: bo,
      outsiders: [ann],
      () => bo.post_call(Server.discussion.ask(id, "Why is it the second?")),
      () => bo.post_call(Server.discussion.ask(id, "Why is it the third?")),
    )
    expect not picks(ann, id, at_opening)
  })
}

// The notice goes from Ann's team to Di's, and the secret is the wording of the other's edition.
test "staff can't tell what an edition that's for another team says" with scenarios {
  set_time_limit(5m)
  hidden_edition = each(1, 2)
  two_worlds.run(play, worlds => {
    (maya, (ann, ann_id), (di, di_id)) = (new_manager("maya"), invited("ann"), invited("di"))
    (kitchen, counter) =
      (maya.send(Server.teams.add("Kitchen")), maya.send(Server.teams.add("Counter")))
    maya.send(Server.teams.assign(ann_id, kitchen))
    maya.send(Server.teams.assign(di_id, counter))
    first = maya.send(Server.posting.post(fixtures.for_teams("Knives", [kitchen])))
    var next = two_hour_limit(maya, first)
    next.addressing.team_ids = [counter]

    if hidden_edition == 2 {
      _ = (picks(ann, first, every_four_hours), asks(ann, first, "Why?"))
    }

    id = if hidden_edition == 1 { copy first } else { maya.send(revising(maya, first, next)) }
    saved = maya.send(Server.posting.details(id))
    _ = worlds.secretly_either(
      owner: maya,
      outsiders: [if hidden_edition == 1 { di } else { ann }],
      () => maya.post_call(Server.posting.update(id, Edit.of(saved, saying(saved, "Yes")))),
      () => maya.post_call(Server.posting.update(id, Edit.of(saved, saying(saved, "No")))),
    )
    if hidden_edition == 1 {
      expect picks(di, maya.send(revising(maya, first, next)), every_four_hours)
    }
  })
}

// The secret is whether Kitchen's edition had the same title and text as the next, which is for
// everyone. Even a list of that one's own new lines would tell.
test "a comparison tells staff nothing of an edition that's for another team" with scenarios {
  set_time_limit(5m)
  two_worlds.run(play, worlds => {
    (maya, di) = (new_manager("maya"), joined("di"))
    kitchen = maya.send(Server.teams.add("Kitchen"))
    saved = fixtures.for_teams("Knives", [kitchen])
    first = maya.send(Server.posting.post(saved))
    var next = saying(two_hour_limit(maya, first), "Yes")
    next.addressing.team_ids = []
    _ = worlds.secretly_either(
      owner: maya,
      outsiders: [di],
      () => maya.post_call(Server.posting.update(first, Edit.of(saved, saying(saved, "Yes")))),
      () => maya.post_call(Server.posting.update(first, Edit.of(saved, saying(saved, "No")))),
    )
    expect picks(di, maya.send(revising(maya, first, next)), every_four_hours)
  })
}

// The notice with this word in each part of its wording.
fn saying(take typed: Details, word: Str) -> Details {
  edit wording = typed.wording
  (wording.title, wording.body, wording.prompt) = ("{word} title", "{word} text", "{word}?")
  wording.choices[0].text = "{word} choice"
  if wording.what_changed is not none { wording.what_changed = "{word} change" }
  typed
}

// List what a lower role may use after `except`, so that a route that's added later is refused too.
const only_for_admins = """
  /_calls/people/* except /_calls/people/list /_calls/people/invite /_calls/people/withdraw
  /_calls/people/invite_again /_calls/people/rename /_calls/people/set_disabled
  """

const only_for_managers = """
  /_calls/board/overview /_calls/discussion/reply /_calls/sharing/* /_calls/people/*
  /_calls/posting/* /_calls/reminders/* /_calls/results/* /_calls/roster/* /_calls/teams/*
  /_calls/upkeep/* /_calls/account/rename /_calls/history/* /_calls/record/* /people/*
  """

// This is called for each of two members of staff, on one server. Each has a team to themselves, so
// neither may see the other's notices.
fn set_up_users(name: Str) -> Customer {
  ((user, user_id), signed_out, admin) = (invited(name), joined("old-{name}"), signed_in("admin"))
  expect signed_out.post("/_calls/sign_out", "").status() == 204
  (manager, (leaver, leaver_id)) = (new_manager("boss-{name}"), invited("left-{name}", :manager))

  team = manager.send(Server.teams.add(TeamName.of("{name}s") else panic("that's short enough")))
  manager.send(Server.teams.assign(user_id, team))
  var typed = fixtures.due_on("Knives", "2099-01-01")
  typed.addressing.team_ids = [team]
  posting = Server.posting.post(typed)
  (current, past) = (manager.send(posting), manager.send(posting))
  manager.send(Server.upkeep.set_archived(past, true))
  _ = revises(manager, manager.send(posting))
  (_, asked) = (picks(user, current, at_closing), asks(user, current, "Why?"))
  reply = Edit<Message?>.of(none, some("Because."))
  _ = manager.send(Server.discussion.reply(current, asked, Seen.of(false), reply))
  _ = asks(user, current, "How?")
  user.send(Server.discussion.remove(current, asks(user, current, "When?"), Seen.of(none)))

  Customer {
    people: [user],
    staff: [copy admin, copy manager],  // They may see every user's data.
    staff_only: [only_for_managers],
    refused: [(signed_out, "/_calls/account/me"), (manager, only_for_admins)],
    leavers: [(leaver, admin.new_call(Server.people.set_disabled(leaver_id, true)))],
  }
}
