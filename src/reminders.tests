import test_tabs
import server/scenarios { checkpoint, last_as_reply, set_peer, wait }
import ./account { joined, signed_in }
import ./fixtures { at_closing, every_four_hours, first_attempts, for_teams, picks, posted }
import ./main { play }
import ./people { invited }
import ./posting
import ./teams
import ./upkeep

with scenarios, test_tabs

test "a reminder goes to those who are outstanding, and to nobody else" {
  play(() => {
    ((maya, id), _) = (posted(), joined("cy"))
    first_attempts(id, ["ann"], every_four_hours)
    first_attempts(id, ["bo"], at_closing)
    (tab, since) = (maya.open_tab("/notices/{id}"), checkpoint())
    tab.click("Email a reminder")
    expect tab.is_visible("Emailing 2 people.")
    wait(20s)
    expect ["maya", "ann", "bo", "cy"].map(
      name => Int(since.outgoing_calls("MAIL {name}@example.com").size)
    ) == [0, 0, 1, 1]
    expect last_as_reply(since.outgoing_calls("MAIL bo@example.com"))
      .contains("https://app.example/notices/{id}")
  })
}

test "only a manager sends reminders, and no more than once an hour" {
  play(() => {
    ((maya, id), ann) = (posted(), joined("ann"))
    expect ann.send(Server.reminders.send(id)) fails e and e.kind is :forbidden
    expect maya.send(Server.reminders.send(id)) == 1
    wait(59m)
    expect maya.send(Server.reminders.send(id)) fails e and e.message.contains("an hour ago")
    wait(2m)
    expect maya.send(Server.reminders.send(id)) == 1
  })
}

test "a reminder reaches someone who has only been invited, and gives no choice away" {
  play(() => {
    (maya, id) = posted()
    maya.send(Server.people.invite("Ann", "ann@example.com", :staff, none))
    wait(20s)
    since = checkpoint()
    expect maya.send(Server.reminders.send(id)) == 1
    wait(20s)
    expect last_as_reply(since.outgoing_calls("MAIL ann@example.com")).body.lines() == [
      "Fridge checks",
      "",
      "Please read it, and answer its one question:",
      "https://app.example/notices/{id}",
    ]
  })
}

test "a reminder that's held up doesn't go to someone who has acknowledged since" {
  play(() => {
    ((maya, id), ann, _) = (posted(), joined("ann"), joined("bo"))
    set_peer("smtp", :down)
    expect maya.send(Server.reminders.send(id)) == 2
    wait(1m)
    expect picks(ann, id, every_four_hours)
    since = checkpoint()
    set_peer("smtp", :ok)
    wait(15m)
    expect ["ann", "bo"].map(name => Int(since.outgoing_calls("MAIL {name}@example.com").size))
      == [0, 1]
  })
}

// What can happen to Ann, or to her notice, while the mail relay is down.
type Event = tries | acknowledges | moves | is_promoted | is_disabled | is_archived | is_reminded

test "once mail is back, each person who is still outstanding gets one reminder" {
  set_time_limit(120s)
  events = [each(Event.all), each(Event.all)]
  play(() => {
    (admin, (ann, ann_id)) = (signed_in("admin"), invited("ann"))
    kitchen = admin.send(Server.teams.add("Kitchen"))
    admin.send(Server.teams.assign(ann_id, kitchen))
    id = admin.send(Server.posting.post(for_teams("Knives", [kitchen])))
    set_peer("smtp", :down)
    expect admin.send(Server.reminders.send(id)) == 1
    for event in events {
      wait(61m)
      _ = match event {
        :tries => ann.post_call(fixtures.picking(admin, id, at_closing))
        :acknowledges => ann.post_call(fixtures.picking(admin, id, every_four_hours))
        :moves => admin.post_call(Server.teams.assign(ann_id, none))
        :is_promoted => admin.post_call(Server.people.set_role(ann_id, :manager))
        :is_disabled => admin.post_call(Server.people.set_disabled(ann_id, true))
        :is_archived => admin.post_call(Server.upkeep.set_archived(id, true))
        :is_reminded => admin.post_call(Server.reminders.send(id))
      }
    }

    since = checkpoint()
    set_peer("smtp", :ok)
    wait(30m)
    is_outstanding = events.all(event => event is :tries | :is_reminded)
    expect since.outgoing_calls("MAIL ann@example.com").size == if is_outstanding { 1 } else { 0 }
  })
}

test "a Hebrew title keeps its own direction in a reminder" {
  play(() => {
    (maya, _) = (fixtures.new_manager("maya"), joined("ann"))
    id = maya.send(Server.posting.post(fixtures.fridge_notice(title: "קודם Excel הדלת")))
    since = checkpoint()
    expect maya.send(Server.reminders.send(id)) == 1
    wait(20s)
    expect last_as_reply(since.outgoing_calls("MAIL ann@example.com")).body
      .lines()
      .has("\u{2068}קודם Excel הדלת\u{2069}")
  })
}
