import calls { Edit }
import tasks
import server/scenarios { anonymous }
import ./account { joined }
import ./fixtures {
  at_closing, at_opening, every_four_hours, fridge_notice, picking, picks, posted,
}
import ./main { play }
import ./posting { Details }
import ./reading
import ./results

with scenarios

test "a notice is acknowledged by the right choice, after any number of wrong ones" {
  play(() => {
    ((_, id), ann) = (posted(), joined("ann"))
    for choice in [at_closing, at_opening, at_closing] { expect not picks(ann, id, choice) }
    tried = ann.send(Server.reading.open(id))
    expect tried.wrong_choices == [at_closing, at_opening] and tried.acknowledgement is none

    expect picks(ann, id, every_four_hours)
    expect ann.send(Server.reading.open(id)).acknowledgement?.choice == every_four_hours
  })
}

test "a wrong pick that arrives after the right one changes nothing" {
  play(() => {
    ((_, id), ann) = (posted(), joined("ann"))
    expect picks(ann, id, every_four_hours)
    acknowledged = ann.send(Server.reading.open(id))
    expect picks(ann, id, at_closing)
    expect ann.send(Server.reading.open(id)) == acknowledged
  })
}

test "only staff can answer, and only with one of the choices" {
  play(() => {
    ((maya, id), ann) = (posted(), joined("ann"))
    expect picks(maya, id, every_four_hours) fails e and e.message.contains("Managers don't answer")
    expect anonymous().send(picking(ann, id, every_four_hours)) fails e and e.kind is :signed_out
    expect picks(ann, id, 9) fails e and e.message == "Pick one of the choices."
  })
}

test "once anyone has tried a question, its notice can't be edited or deleted" {
  play(() => {
    ((maya, id), first) = (posted(), fridge_notice())
    expect not picks(joined("ann"), id, at_closing)
    change = Edit.of(first, Details { ..first, right_choice: at_closing })
    expect maya.send(Server.posting.update(id, change)) fails e and e.message.contains("has tried")
    expect maya.send(Server.posting.delete(id, Seen.of(first.wording))) fails e
      and e.message.contains("has tried")
  })
}

test "an answer to a question that has been edited since it was shown isn't saved" {
  play(() => {
    ((maya, id), ann) = (posted(), joined("ann"))
    late = picking(ann, id, at_closing)
    _ = maya.send(Server.posting.update(id, Edit.of(fridge_notice(), reworded())))
    expect ann.send(late) fails e and e.message == changed_meanwhile
    expect ann.send(Server.reading.open(id)).wrong_choices.is_empty()
  })
}

test "when an edit races a first attempt, just one of them is saved" {
  play(() => {
    simulate(only: [], () => {
      ((maya, id), ann) = (posted(), joined("ann"))
      answering = picking(ann, id, at_closing)
      editing = Server.posting.update(id, Edit.of(fridge_notice(), reworded()))
      replies = tasks.map_index(2, i => if i == 0 {
        ann.post_call(answering)
      } else {
        maya.post_call(editing)
      })

      expect replies.count(reply => reply.status() == 200) == 1
    })
  })
}

test "four people who answer at once are each counted" {
  play(() => {
    (maya, id) = posted()
    staff = ["ann", "bo", "cy", "di"].map(name => joined(name))
    choices = [at_opening, every_four_hours, at_closing, at_closing]
    _ = simulate(only: [], () => tasks.map_index(4, i => picks(staff[i], id, choices[i])))
    counts = maya.send(Server.results.of(id)).overall.counts
    expect counts.map(count => count.first_attempts) == [1, 1, 2]
    expect maya.send(Server.reading.open(id)).is_unclear
  })
}

test "a first attempt counts once, even if the server crashes or its disk fails" {
  set_time_limit(120s)
  play(() => {
    ((maya, id), ann) = (posted(), joined("ann"))
    fixtures.first_attempts(id, ["bo", "cy", "di"], every_four_hours)
    wrong = picking(ann, id, at_closing)
    _ = simulate(() => ann.post_call(wrong))
    expect not ann.send(wrong)
    expect maya.send(Server.results.of(id)).overall.wrong == 1
    expect not maya.send(Server.reading.open(id)).is_unclear
  })
}

fn reworded() -> Details {
  var details = fridge_notice()
  details.wording.prompt = "When don't you log it?"
  details
}
