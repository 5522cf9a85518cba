import tasks
import server/scenarios { TestClient, kill, start }
import ./account { joined }
import ./fixtures {
  at_closing, at_opening, clarifying, every_four_hours, first_attempts, new_manager, picking, picks,
  posted,
}
import ./main { play }
import ./reading
import ./posting

with scenarios

fn is_unclear(reader: TestClient, id: Str) -> Bool {
  reader.send(Server.reading.open(id)).is_unclear
}

test "a notice is marked unclear at exactly a third, and no sooner" {
  play(() => {
    (maya, id) = posted()
    first_attempts(id, ["ann", "bo", "cy", "di"], every_four_hours)
    first_attempts(id, ["ed"], at_closing)
    expect not is_unclear(maya, id)
    first_attempts(id, ["flo"], at_opening)
    expect is_unclear(maya, id)
  })
}

test "only a person's first attempt counts, however many follow" {
  play(() => {
    ((maya, id), ed) = (posted(), joined("ed"))
    first_attempts(id, ["ann", "bo", "cy", "di"], every_four_hours)
    for choice in [at_closing, at_opening, at_closing, every_four_hours] {
      _ = picks(ed, id, choice)
    }

    expect not is_unclear(maya, id)

    // This makes 2 of 6. If Ed's right answer had counted, it would be less than a third.
    first_attempts(id, ["flo"], at_opening)
    expect is_unclear(maya, id)
  })
}

test "the mark lasts through right answers and a restart, until a clarification" {
  play(() => {
    (maya, id) = posted()
    first_attempts(id, ["ann"], at_closing)
    first_attempts(id, ["bo", "cy", "di"], every_four_hours)
    kill()
    start([])
    expect is_unclear(maya, id)
    maya.send(clarifying(maya, id))
    expect not is_unclear(maya, id)
  })
}

test "after a clarification, only new first attempts can mark it again" {
  play(() => {
    ((maya, id), ann) = (posted(), joined("ann"))
    _ = picks(ann, id, at_closing)
    first_attempts(id, ["bo", "cy", "di", "ed"], every_four_hours)
    maya.send(clarifying(maya, id))
    _ = picks(ann, id, at_opening)
    expect not is_unclear(maya, id)
    first_attempts(id, ["gus"], at_closing)
    expect is_unclear(maya, id)
  })
}

test "a clarified notice isn't marked again until a third of all its first attempts are wrong" {
  play(() => {
    (maya, id) = posted()
    for n in 1..=20 { _ = picks(joined("right{n}"), id, every_four_hours) }
    maya.send(clarifying(maya, id))
    for n in 1..=10 {
      _ = picks(joined("wrong{n}"), id, at_closing)
      expect is_unclear(maya, id) == (n == 10)
    }
  })
}

test "nor is it marked again until a third of those since its clarification are wrong" {
  play(() => {
    ((maya, id), ann) = (posted(), joined("ann"))
    _ = picks(ann, id, at_closing)
    expect is_unclear(maya, id)
    first_attempts(id, ["bo"], at_closing)
    maya.send(clarifying(maya, id))
    expect not is_unclear(maya, id)
    _ = picks(ann, id, at_opening)
    expect not is_unclear(maya, id)

    first_attempts(id, ["cy", "di", "ed"], every_four_hours)
    first_attempts(id, ["flo"], at_closing)
    expect not is_unclear(maya, id)  // That's 3 of 6, but 1 of 4 since.
    first_attempts(id, ["gus"], at_closing)
    expect is_unclear(maya, id)  // That's 4 of 7, and 2 of 5.
    for n in 1..=10 { _ = picks(joined("right{n}"), id, every_four_hours) }
    expect is_unclear(maya, id)
  })
}

test "the overall count has every round of the notice, and nothing from another notice" {
  play(() => {
    ((maya, other), ann) = (posted(), joined("ann"))
    id = maya.send(Server.posting.post(fixtures.fridge_notice()))
    _ = picks(ann, other, at_closing)
    for name in ["bo", "cy", "di"] {
      first_attempts(id, [name], every_four_hours)
      maya.send(clarifying(maya, id))
    }

    _ = picks(ann, id, at_closing)
    expect not is_unclear(maya, id)
    first_attempts(id, ["ed"], at_closing)
    expect is_unclear(maya, id)
  })
}

test "a screen that has missed a clarification can neither answer nor clarify" {
  play(() => {
    ((maya, id), ann, omar) = (posted(), joined("ann"), new_manager("omar"))
    (late_answer, late_clarification) = (picking(ann, id, at_closing), clarifying(omar, id))
    maya.send(clarifying(maya, id))
    expect ann.send(late_answer) fails e and e.message.contains("Read it again")
    expect omar.send(late_clarification) fails e and e.message.contains("Another manager")
    expect not is_unclear(maya, id)
  })
}

test "any manager can clarify, and staff can't" {
  play(() => {
    ((_, id), ann, omar) = (posted(), joined("ann"), new_manager("omar"))
    expect ann.send(clarifying(ann, id)) fails e and e.kind is :forbidden
    omar.send(clarifying(omar, id))
    expect ann.send(Server.reading.open(id)).clarifications.map(it => it.writer) == ["omar"]
  })
}

test "two wrong picks that one person sends at once are one first attempt" {
  play(() => {
    ((maya, id), di) = (posted(), joined("di"))
    first_attempts(id, ["ann", "bo", "cy"], every_four_hours)
    both = [picking(di, id, at_opening), picking(di, id, at_closing)]
    _ = simulate(only: [], () => tasks.map_index(2, i => di.post_call(both[i])))
    expect di.send(Server.reading.open(id)).wrong_choices.size == 2
    expect not is_unclear(maya, id)
  })
}
