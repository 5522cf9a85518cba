// Revising a notice, as the server does it.
import calls { Edit, Seen }
import tasks
import time
import server/scenarios { TestClient, checkpoint, kill, set_peer, start, wait }
import ./account { signed_in }
import ./board
import ./fixtures { clarifying, picking, picks, posted }
import ./hot_holding {
  four_hours, play_hot_holding, revises, revising, six_hours, two_hour_limit, two_hours,
}
import ./main { play }
import ./posting
import ./reading
import ./reminders
import ./results
import ./roster
import ./teams
import ./upkeep
import ./discussion

with scenarios

const replaced = "This edition has been replaced by a later one."

fn board_of(person: TestClient) -> List<Text> {
  person.send(Server.board.mine()).map(card => card.id)
}

// How many of an edition's first attempts were wrong, and how many there were.
fn wrong_of(manager: TestClient, id: Str) -> (Int, Int) {
  overall = manager.send(Server.results.of(id)).overall
  (overall.wrong, overall.first_attempts)
}

test "an attempt counts only for the edition that it was made on" {
  play_hot_holding(:this_release, shop => {
    (maya, ann, first) = (shop.maya, shop.ann, shop.first)
    (acknowledged, wording) =
      (maya.send(Server.roster.of(first)), maya.send(Server.posting.details(first)))
    second = revises(maya, first)
    expect wrong_of(maya, second) == (0, 0)
    expect not maya.send(Server.reading.open(second)).is_unclear

    expect not picks(ann, second, four_hours)
    expect wrong_of(maya, second) == (1, 1) and maya.send(Server.reading.open(second)).is_unclear
    expect picks(ann, second, two_hours)
    kill()
    start([])
    expect maya.send(Server.roster.of(second)).acknowledged.map(it => it.name) == ["Ann"]
    expect wrong_of(maya, first) == (2, 3) and maya.send(Server.reading.open(first)).is_unclear
    expect maya.send(Server.roster.of(first)) == acknowledged
    expect maya.send(Server.posting.details(first)) == wording
  })
}

test "a replaced edition can't be answered or asked about, from a screen that still shows it" {
  play_hot_holding(:this_release, shop => {
    (maya, cy, first) = (shop.maya, shop.cy, shop.first)
    late_picks = [four_hours, six_hours].map(choice => picking(cy, first, choice))
    second = revises(maya, first)
    for late in late_picks { expect cy.send(late) fails e and e.message == replaced }
    expect cy.send(Server.discussion.ask(first, "Why?")) fails e and e.message == replaced
    expect wrong_of(maya, first) == (2, 3) and wrong_of(maya, second) == (0, 0)
    shown = cy.send(Server.reading.open(first))
    expect shown.wrong_choices == [two_hours] and shown.acknowledgement is none
  })
}

test "a replaced edition stays replaced, and no edition can be deleted" {
  play_hot_holding(:this_release, shop => {
    (maya, first) = (shop.maya, shop.first)
    second = revises(maya, first)
    (saved, latest) = (maya.send(Server.posting.details(first)), two_hour_limit(maya, second))
    for refused in [
      maya.post_call(Server.upkeep.set_archived(first, false)),
      maya.post_call(Server.posting.update(first, Edit.of(saved, saved))),
      maya.post_call(clarifying(maya, first)),
      maya.post_call(revising(maya, first, latest)),
      maya.post_call(Server.reminders.send(first)),
      maya.post_call(Server.posting.delete(first, Seen.of(saved.wording))),
    ] {
      expect refused.text_at("message") == replaced
    }

    expect maya.send(Server.posting.delete(second, Seen.of(latest.wording))) fails e
      and e.message.contains("revised can't be deleted")
    maya.send(Server.upkeep.set_archived(second, true))
    expect maya.send(Server.upkeep.set_archived(first, false)) fails e and e.message == replaced
    expect board_of(maya).is_empty()
    maya.send(Server.upkeep.set_archived(second, false))
    expect board_of(maya) == [second]
  })
}

test "a revision is refused unless it's by the writer or an admin, and within the limits" {
  play_hot_holding(:this_release, shop => {
    (maya, first) = (shop.maya, shop.first)
    typed = two_hour_limit(maya, first)
    call = revising(maya, first, typed)
    for other in [shop.noor, shop.ann] { expect other.send(call) fails e and e.kind is :forbidden }

    var unexplained = copy typed, overdue = copy typed
    unexplained.wording.what_changed = none
    overdue.addressing.due = time.Date.parse("2027-02-22")
    expect maya.send(revising(maya, first, unexplained)) fails e
      and e.message.starts_with("Say what changed")
    expect maya.send(revising(maya, first, overdue)) fails e
      and e.message == "That date has already passed."
    for text in ["", " ", "é".repeat(301)] { expect says_what_changed(maya, call, text) == 400 }
    expect board_of(shop.ann) == [first]
    expect says_what_changed(maya, call, "é".repeat(300)) == 200
  })
}

// Sends a text that the call's type may not allow, and returns the status.
fn says_what_changed(manager: TestClient, call: calls.ExportCall<Text>, text: Str) -> Int {
  var request = manager.new_call(call)
  request.body = request.body.replace("The limit is now two hours", text)
  request.send().status()
}

test "a revision is refused if the notice was edited or clarified since the form opened" {
  change = each("title", "right choice", "teams", "due date", "clarification")
  play(() => {
    (maya, id) = posted()
    late = revising(maya, id, two_hour_limit(maya, id))
    saved = maya.send(Server.posting.details(id))
    var typed = copy saved
    match change {
      "title" => typed.wording.title = "Fridge log"
      "right choice" => typed.right_choice = fixtures.at_closing
      "teams" => typed.addressing.team_ids = [maya.send(Server.teams.add("Bar"))]
      "due date" => typed.addressing.due = time.Date.parse("2027-03-09")
      else => maya.send(clarifying(maya, id))
    }

    _ = maya.send(Server.posting.update(id, Edit.of(saved, typed)))
    expect maya.send(late) fails e and e.code == "changed_elsewhere"
    expect board_of(maya) == [id]
  })
}

test "an archived notice can be revised, and the next edition starts afresh on the board" {
  play_hot_holding(:this_release, shop => {
    (maya, first) = (shop.maya, shop.first)
    maya.send(clarifying(maya, first))
    call = revising(maya, first, two_hour_limit(maya, first))
    expect maya.send(Server.reminders.send(first)) == 1
    maya.send(Server.upkeep.set_archived(first, true))
    second = signed_in("admin").send(call)
    expect board_of(shop.ann) == [second]
    shown = maya.send(Server.reading.open(second))
    expect shown.writer == "Admin" and not shown.may_edit and shown.clarifications.is_empty()
    expect maya.send(Server.discussion.of(second)).threads.is_empty()
    expect maya.send(Server.reminders.send(second)) == 3
  })
}

test "when two revisions and a pick are sent at once, there's one next edition" {
  play_hot_holding(:this_release, shop => {
    (maya, admin, first) = (shop.maya, signed_in("admin"), shop.first)
    (call, pick) =
      (revising(maya, first, two_hour_limit(maya, first)), picking(shop.cy, first, four_hours))
    requests = [maya.new_call(call), shop.cy.new_call(pick), admin.new_call(call)]
    statuses = simulate(only: [], () => tasks.map(requests, request => request.send().status()))
    expect [statuses[0], statuses[2]].sorted() == [200, 400]
    [second] = board_of(maya) else panic("one edition is on the board")
    expect maya.send(Server.board.archived()).size == 1 and wrong_of(maya, second) == (0, 0)
    expect maya.send(Server.roster.of(first)).acknowledged.size
      == if statuses[1] == 200 { 3 } else { 2 }
  })
}

test "only a revision says what changed, and that's fixed along with its wording" {
  play_hot_holding(:this_release, shop => {
    maya = shop.maya
    second = revises(maya, shop.first)
    saved = maya.send(Server.posting.details(second))
    expect maya.send(Server.posting.post(saved)) fails e
      and e.message.starts_with("Only a revision")

    var typed = copy saved
    typed.wording.what_changed = none
    expect maya.send(Server.posting.update(second, Edit.of(saved, typed))) fails e
      and e.message.starts_with("Say what changed")
    typed.wording.what_changed = "Two hours, not four"
    _ = maya.send(Server.posting.update(second, Edit.of(saved, typed)))
    _ = picks(shop.ann, second, six_hours)
    expect maya.send(Server.posting.update(second, Edit.of(typed, saved))) fails e
      and e.message.starts_with("Someone has tried")
  })
}

test "a reminder that's held up isn't sent once its edition is replaced" {
  is_revised = each(false, true)
  play_hot_holding(:this_release, shop => {
    set_peer("smtp", :down)
    expect shop.maya.send(Server.reminders.send(shop.first)) == 1
    wait(1m)
    if is_revised { _ = revises(shop.maya, shop.first) }
    since = checkpoint()
    set_peer("smtp", :ok)
    wait(15m)
    expect since.outgoing_calls("MAIL cy@example.com").size == if is_revised { 0 } else { 1 }
  })
}

test "a replaced edition's teams still count as in use" {
  play(() => {
    maya = fixtures.new_manager("maya")
    bar = maya.send(Server.teams.add("Bar"))
    id = maya.send(Server.posting.post(fixtures.for_teams("Ice", [bar])))
    var typed = two_hour_limit(maya, id)
    typed.addressing.team_ids = []
    _ = maya.send(revising(maya, id, typed))
    expect maya.send(Server.teams.remove(bar)) fails e
      and e.message.contains("A notice is addressed")
  })
}
