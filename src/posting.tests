import server/scenarios { kill, start, wait }
import ./account { joined, signed_in }
import ./board
import ./fixtures { at_closing, due_on, for_teams, fridge_notice, new_manager, picks, posted }
import ./main { play }

with scenarios

test "a notice is posted once, even if it's sent again after the server is killed" {
  play(() => {
    same_call = new_manager("maya").with_header("idempotency-key", "k1")
    id = same_call.send(Server.posting.post(fridge_notice()))
    kill()
    start([])
    expect same_call.send(Server.posting.post(fridge_notice())) == id
    expect joined("ann").send(Server.board.mine()).map(card => card.title) == ["Fridge checks"]
  })
}

test "a question needs a right choice, and choices that differ" {
  play(() => {
    maya = new_manager("maya")
    for right_choice in [none, some(9)] {
      expect maya.send(Server.posting.post(Details { ..fridge_notice(), right_choice })) fails e
        and e.message == "Mark which choice is the right one."
    }

    var same_text = fridge_notice(), same_id = fridge_notice()
    same_text.wording.choices[2].text = " every FOUR hours"
    same_id.wording.choices[2].id = fixtures.every_four_hours
    for typed in [same_text, same_id] {
      expect maya.send(Server.posting.post(typed)) fails e and e.message.contains("are the same")
    }
  })
}

test "only its writer or an admin can edit or delete a notice" {
  play(() => {
    (maya, id) = posted()
    (first, second) = (fridge_notice(), fridge_notice(title: "Fridge log"))
    updating = Server.posting.update(id, Edit.of(first, second))
    for other in [joined("ann"), new_manager("omar")] {
      expect other.send(updating) fails e and e.kind is :forbidden
      expect other.send(Server.posting.delete(id, Seen.of(first.wording))) fails e
        and e.kind is :forbidden
    }

    _ = maya.send(updating)
    expect maya.send(Server.posting.details(id)) == second
    signed_in("admin").send(Server.posting.delete(id, Seen.of(second.wording)))
    expect maya.send(Server.posting.details(id)) fails e and e.kind is :not_found
  })
}

test "a screen that's out of date can't overwrite or delete an edit" {
  play(() => {
    ((maya, id), first) = (posted(), fridge_notice())
    _ = signed_in("admin")
      .send(Server.posting.update(id, Edit.of(first, fridge_notice(title: "Log"))))
    expect maya.send(
      Server.posting.update(id, Edit.of(first, fridge_notice(title: "Mine")))
    ) fails e and e.code == "changed_elsewhere"
    expect maya.send(Server.posting.delete(id, Seen.of(first.wording))) fails e
      and e.code == "changed_elsewhere"
  })
}

test "staff can't post, or read a notice's right choice" {
  play(() => {
    ((_, id), ann) = (posted(), joined("ann"))
    expect ann.send(Server.posting.post(fridge_notice())) fails e and e.kind is :forbidden
    expect ann.send(Server.posting.details(id)) fails e
      and e.message == "You don't have permission to do that."
  })
}

test "a due date can be moved after the question is tried, but not into the past" {
  play(() => {
    (maya, first) = (new_manager("maya"), due_on("Bins", "2027-03-01"))
    expect maya.send(Server.posting.post(due_on("Bins", "2027-02-27"))) fails e
      and e.message == "That date has already passed."
    id = maya.send(Server.posting.post(first))
    _ = picks(joined("ann"), id, at_closing)
    wait(72h)
    _ = maya.send(Server.posting.update(id, Edit.of(first, first)))
    expect maya.send(
      Server.posting.update(id, Edit.of(first, due_on("Bins", "2027-03-02")))
    ) fails e and e.message == "That date has already passed."
    _ = maya.send(Server.posting.update(id, Edit.of(first, due_on("Bins", "2027-03-09"))))
    expect maya.send(Server.posting.details(id)) == due_on("Bins", "2027-03-09")
  })
}

test "two choices that a page would draw alike are refused" {
  play(() => {
    maya = new_manager("maya")
    var typed = fridge_notice()
    typed.wording.choices[1].text = "In the café"
    for text in ["In the  café", "In the\u{a0}café", "In\tthe café", "In the cafe\u{301}"] {
      typed.wording.choices[2].text = text
      expect maya.send(Server.posting.post(typed)) fails e and e.message.contains("are the same")
    }

    for text in ["In the cafe", "In thecafé"] {
      typed.wording.choices[2].text = text
      _ = maya.send(Server.posting.post(typed))
    }
  })
}

test "a post or an edit that names a team twice is refused, and saves nothing" {
  play(() => {
    maya = new_manager("maya")
    (kitchen, bar) = (maya.send(Server.teams.add("Kitchen")), maya.send(Server.teams.add("Bar")))
    (once, twice) = (for_teams("Knives", [kitchen, bar]), for_teams("Ice", [kitchen, bar, kitchen]))
    refusal = "A team is listed more than once. List each one just once."
    expect maya.send(Server.posting.post(twice)) fails e and e.message == refusal
    expect maya.send(Server.board.mine()).is_empty()

    id = maya.send(Server.posting.post(once))
    expect maya.send(Server.posting.update(id, Edit.of(once, twice))) fails e
      and e.message == refusal
    expect maya.send(Server.posting.details(id)) == once
    expect maya.send(Server.board.mine()).map(card => card.audience) == ["Bar, Kitchen"]
  })
}
