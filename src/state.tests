// These tests break each rule on purpose. The mutations never do, so nothing else would notice if a
// rule were weakened or removed.
import ./fixtures { at_closing, at_opening, every_four_hours, fridge_notice }
import ./saved/answer_rows { Acknowledgement, FirstAttempt }
import ./saved/comment_rows { Reply }
import ./saved/notice_rows { Clarification, Revision }

// Maya has posted two notices. Ann got "tried" right, Bo got it wrong, and Maya then clarified it.
// Ann has asked about it, and Maya has replied.
fn sample() -> State {
  var db = State {}
  db.names.put("ann", "Ann")
  for id in ["fresh", "tried"] {
    details = fridge_notice()
    db.notices.put(id, Notice {
      wording: details.wording,
      addressing: details.addressing,
      writer_id: "maya",
      posted_at: Moment.epoch(),
    })

    db.right_choices.put(id, Private("maya", every_four_hours))
  }

  put_answer(edit db, "ann", attempt(0, every_four_hours), acknowledged: every_four_hours)
  put_answer(edit db, "bo", attempt(0, at_closing))
  db.tallies.put(("tried", 0), Tally { first_attempts: 2, wrong: 1, is_unclear: true })
  added = Clarification { text: "All day.", writer_id: "maya", at: Moment.epoch() }
  _ = db.notices.update("tried", notice => notice.clarifications.push(added))
  reply = Reply { text: "Yes.", writer_id: "maya", at: Moment.epoch() }
  asked = Comment { text: "Sundays too?", asker_id: "ann", at: Moment.epoch(), reply }
  db.comments.put(("tried", "replied"), asked)
  db
}

fn attempt(round: Int, choice: Int) -> FirstAttempt {
  FirstAttempt { notice_id: "tried", round, choice, is_wrong: choice != every_four_hours }
}

fn put_answer(edit db: State, id: Str, first: FirstAttempt, acknowledged: Int? = none) {
  acknowledgement = acknowledged.map(choice => Acknowledgement { choice, at: Moment.epoch() })
  db.answers.put(("tried", id), Private(id, Answer { first, acknowledgement }))
}

table role_of(user_id: Str) -> Role {
  "ines"           => :admin
  "maya" or "omar" => :manager
  else             => :staff
}

// Returns the name of the first rule that this edit breaks.
fn broken_by(user_id: Str, make_edit: fn(edit State)) -> Text? {
  broken_in(sample(), user_id, make_edit)
}

fn broken_in(before: State, user_id: Str, make_edit: fn(edit State)) -> Text? {
  var after = copy before
  var tx = saved_state.fake_tx(user_id, Moment.epoch(), role_of(user_id).rank())
  make_edit(edit after)
  saved_state.run_rules(before, after, edit tx)
  tx.broken_rule.map(broken => "{broken.text()}")
}

fn broken_by_notice(user_id: Str, id: Str, change: fn(edit Notice)) -> Text? {
  broken_by(user_id, db => { _ = db.notices.update(id, change) })
}

fn broken_by_comment(user_id: Str, change: fn(edit Comment)) -> Text? {
  broken_by(user_id, db => { _ = db.comments.update(("tried", "replied"), change) })
}

fn share(edit db: State, comment_id: Str) {
  db.show_to_all.switch_on(("tried", comment_id))
  _ = db.comments.update(("tried", comment_id), comment => { comment.is_shared = true })
}

// Adds an edition with the id "next", and replaces nothing.
fn add_edition(edit db: State, writer_id: Str, revision: Revision) {
  var details = fridge_notice()
  details.wording.what_changed = "It's clearer."
  db.notices.put("next", Notice {
    wording: details.wording,
    addressing: details.addressing,
    writer_id,
    posted_at: Moment.epoch(),
    revision,
  })

  db.right_choices.put("next", Private(writer_id, every_four_hours))
}

fn mark_replaced(edit db: State, id: Str, next_id: Str) {
  notice = db.notices.get(id) else panic("it's in the sample")
  db.notices.put(id, Notice { ..notice, is_archived: true, replaced_by: next_id })
}

fn revise(edit db: State, writer_id: Str, id: Str) {
  add_edition(edit db, writer_id, Revision { edition: 2, first_id: id, previous_id: id })
  mark_replaced(edit db, id, "next")
}

test "only a manager can set a name" {
  rule = "only a manager can set a name"
  expect broken_by("maya", db => db.names.put("ann", "Bo")) is none
  expect broken_by(each("ann", "bo"), db => db.names.put("ann", "Bo")) == rule
  expect broken_by("ann", db => db.names.remove("ann")) == rule
  expect broken_by("ann", db => db.names.put("cy", "Cy")) == rule
}

test "only a manager can change notices or teams" {
  rule = "only a manager can change notices or teams"
  expect broken_by_notice("maya", "tried", notice => { notice.is_archived = true }) is none
  expect broken_by_notice("ann", "tried", notice => { notice.is_archived = true }) == rule
  expect broken_by("ann", db => db.right_choices.put("fresh", Private("maya", at_closing))) == rule
  expect broken_by("ann", db => db.teams.put("bar", "Bar")) == rule
  expect broken_by("ann", db => db.team_of.put("ann", "bar")) == rule
}

test "nobody can post in someone else's name" {
  expect broken_by_notice("maya", "fresh", notice => { notice.writer_id = "omar" })
    == "nobody can post in someone else's name"
}

test "nobody can clarify in someone else's name" {
  omars = Clarification { text: "At night too.", writer_id: "omar", at: Moment.epoch() }
  expect broken_by_notice("omar", "tried", notice => notice.clarifications.push(omars)) is none
  expect broken_by_notice("maya", "tried", notice => notice.clarifications.push(omars))
    == "nobody can clarify in someone else's name"
}

test "nobody can ask or reply in someone else's name" {
  rule = "nobody can ask or reply in someone else's name"
  omars = Reply { text: "It's the law.", writer_id: "omar", at: Moment.epoch() }
  expect broken_by_comment("omar", comment => { comment.reply = omars }) is none
  expect broken_by("omar", db => share(edit db, "replied")) is none
  expect broken_by_comment("maya", comment => { comment.reply = omars }) == rule
  expect broken_by_comment("omar", comment => {
    comment.reply = Reply { ..omars, writer_id: "maya" }
  }) == rule

  expect broken_by_comment("maya", comment => { comment.text = "Why bother?" }) == rule
  expect broken_by_comment("maya", comment => { comment.asker_id = "bo" }) == rule
}

test "only its writer or an admin can edit, revise or delete a notice" {
  user_id = each("maya", "ines", "omar")
  broken = [
    broken_by_notice(user_id, "fresh", notice => { notice.wording.title = "Fridge log" }),
    broken_by_notice(user_id, "fresh", notice => { notice.addressing.team_ids = ["bar"] }),
    broken_by_notice(user_id, "fresh", notice => { notice.writer_id = user_id }),
    broken_by(user_id, db => db.right_choices.put("fresh", Private("maya", at_closing))),
    broken_by(user_id, db => db.notices.remove("fresh")),
    broken_by(user_id, db => revise(edit db, user_id, "tried")),
  ]
  for rule in broken {
    expect if user_id == "omar" {
      rule == "only its writer or an admin can edit, revise or delete a notice"
    } else {
      rule is none
    }
  }
}

test "a notice lists each team once" {
  expect broken_by_notice("maya", "fresh", notice => {
    notice.addressing.team_ids = ["bar", "kitchen"]
  }) is none

  expect broken_by_notice("maya", "fresh", notice => {
    notice.addressing.team_ids = ["bar", "kitchen", "bar"]
  }) == "a notice lists each team once"
}

test "one of a question's choices is right" {
  rule = "one of a question's choices is right"
  expect broken_by("maya", db => db.right_choices.put("fresh", Private("maya", 9))) == rule
  expect broken_by_notice("maya", "fresh", notice => { notice.wording.choices[1].id = 9 }) == rule
  expect broken_by_notice("maya", "fresh", notice => {
    notice.wording.choices[0].id = every_four_hours
  }) == rule
}

test "a question that has been tried can't change" {
  id = each("fresh", "tried")
  broken = [
    broken_by_notice("maya", id, notice => { notice.wording.prompt = "Why?" }),
    broken_by_notice("maya", id, notice => { notice.wording.choices[0].text = "Never" }),
    broken_by("maya", db => db.right_choices.put(id, Private("maya", at_closing))),
    broken_by("maya", db => db.notices.remove(id)),
  ]
  for rule in broken {
    expect if id == "fresh" {
      rule is none
    } else {
      rule == "a question that has been tried can't change"
    }
  }
}

test "a replaced edition never changes" {
  rule = "a replaced edition never changes"
  var before = sample()
  revise(edit before, "maya", "fresh")
  saved = before.notices.get("fresh") else panic("it's in the sample")
  added = Clarification { text: "All day.", writer_id: "maya", at: Moment.epoch() }
  for changed in [
    Notice { ..saved, is_archived: false, replaced_by: none },
    Notice { ..saved, replaced_by: "tried" },
    Notice { ..saved, wording: fridge_notice(title: "Fridge log").wording },
    Notice { ..saved, clarifications: [added] },
    Notice { ..saved, reminded_at: Moment.epoch() },
  ] {
    expect broken_in(before, "maya", db => db.notices.put("fresh", changed)) == rule
  }

  expect broken_in(before, "maya", db => db.notices.remove("fresh")) == rule
  expect broken_in(before, "maya", db => db.right_choices.put("fresh", Private("maya", at_closing)))
    == rule
}

test "a new edition replaces the latest, and keeps its place" {
  rule = "a new edition replaces the latest, and keeps its place"
  second = Revision { edition: 2, first_id: "tried", previous_id: "tried" }
  expect broken_by("maya", db => add_edition(edit db, "maya", second)) == rule
  for misplaced in [Revision { ..second, edition: 3 }, Revision { ..second, first_id: "fresh" }] {
    expect broken_by("maya", db => {
      add_edition(edit db, "maya", misplaced)
      mark_replaced(edit db, "tried", "next")
    }) == rule
  }

  var before = sample()
  revise(edit before, "maya", "tried")
  saved = before.notices.get("next") else panic("it was just added")
  expect broken_in(before, "maya", db => db.notices.remove("next")) == rule
  renumbered = Notice { ..saved, revision: Revision { ..second, edition: 3 } }
  expect broken_in(before, "maya", db => db.notices.put("next", renumbered)) == rule
  expect broken_in(before, "maya", db => {
    db.notices.put("rival", saved)
    db.right_choices.put("rival", Private("maya", every_four_hours))
  }) == rule
}

test "an edition is only replaced by its next, and is left as it was" {
  rule = "an edition is only replaced by its next, and is left as it was"
  expect broken_by("maya", db => mark_replaced(edit db, "tried", each("fresh", "missing"))) == rule
  expect broken_by("maya", db => {
    revise(edit db, "maya", "tried")
    mark_replaced(edit db, "fresh", "next")
  }) == rule

  expect broken_by("maya", db => {
    revise(edit db, "maya", "fresh")
    _ = db.notices.update("fresh", notice => { notice.wording.title = "Fridge log" })
  }) == rule
}

test "you acknowledge for yourself, with the right choice, and for good" {
  (bos, anns) = (attempt(0, at_closing), attempt(0, every_four_hours))
  expect broken_by("bo", db => put_answer(edit db, "bo", bos, acknowledged: every_four_hours))
    is none
  expect broken_by("maya", db => put_answer(edit db, "bo", bos, acknowledged: every_four_hours))
    == "nobody can answer for someone else"
  expect broken_by("bo", db => put_answer(edit db, "bo", bos, acknowledged: at_closing))
    == "only the right choice acknowledges"
  passed_off = FirstAttempt { ..attempt(1, at_closing), is_wrong: false }
  expect broken_by("cy", db => put_answer(edit db, "cy", passed_off))
    == "only the right choice acknowledges"

  undone = "an answer can't be undone"
  expect broken_by("ann", db => put_answer(edit db, "ann", anns)) == undone
  expect broken_by("bo", db => put_answer(edit db, "bo", attempt(0, at_opening))) == undone
  expect broken_by("bo", db => db.answers.remove(("tried", "bo"))) == undone
}

test "an answer is saved under its owner's id" {
  in_cys_name = Private("cy", Answer {
    first: attempt(0, at_closing),
    acknowledgement: Acknowledgement { choice: every_four_hours, at: Moment.epoch() },
  })

  expect broken_by("bo", db => db.answers.put(("tried", "bo"), in_cys_name))
    == "an answer is saved under its owner's id"
}

test "only staff answer, and only a notice that's on their board" {
  rule = "only staff answer, and only a notice that's on their board"
  expect broken_by("maya", db => put_answer(edit db, "maya", attempt(1, at_closing))) == rule

  var before = sample()
  _ = before.notices.update("tried", notice => { notice.addressing.team_ids = ["kitchen"] })
  expect bo_acknowledges(before) == rule
  before.team_of.put("bo", "bar")
  expect bo_acknowledges(before) == rule
  before.team_of.put("bo", "kitchen")
  expect bo_acknowledges(before) is none
  _ = before.notices.update("tried", notice => { notice.is_archived = true })
  expect bo_acknowledges(before) == rule
}

fn bo_acknowledges(before: State) -> Text? {
  broken_in(
    before,
    "bo",
    db => put_answer(edit db, "bo", attempt(0, at_closing), acknowledged: every_four_hours),
  )
}

test "the right choice always acknowledges" {
  rule = "the right choice always acknowledges"
  expect broken_by("cy", db => put_answer(edit db, "cy", attempt(1, every_four_hours))) == rule
  locked_out = Answer { first: attempt(0, at_closing), wrong_choices: [every_four_hours] }
  expect broken_by("bo", db => db.answers.put(("tried", "bo"), Private("bo", locked_out))) == rule
}

test "a first attempt is counted once, in the current round" {
  expect cy_is_wrong(Tally { first_attempts: 1, wrong: 1, is_unclear: true }) is none
  expect cy_is_wrong(Tally { first_attempts: 2, wrong: 1, is_unclear: true })
    == "a tally counts each first attempt once"
  expect cy_is_wrong(Tally { first_attempts: 1 }) == "a tally counts each wrong first attempt once"
  expect broken_by("cy", db => put_answer(edit db, "cy", attempt(0, at_closing)))
    == "a first attempt counts in the round that it's made in"
}

fn cy_is_wrong(tally: Tally) -> Text? {
  broken_by("cy", db => {
    put_answer(edit db, "cy", attempt(1, at_closing))
    db.tallies.put(("tried", 1), tally)
  })
}

test "a third wrong, both in a round and overall, marks it unclear for good" {
  rule = "a third wrong, both in a round and overall, marks it unclear for good"
  a_quarter = Tally { first_attempts: 4, wrong: 1 }
  expect cy_is_wrong(Tally { first_attempts: 3, wrong: 1 }) == rule
  expect cy_is_wrong(Tally { ..a_quarter, is_unclear: true }) == rule
  expect broken_by("maya", db => db.tallies.put(("tried", 0), a_quarter)) == rule
  expect broken_by("maya", db => db.tallies.put(("fresh", 0), Tally { is_unclear: true })) == rule
}

test "a third of a round isn't enough to mark it, and nor is a third overall" {
  (one_wrong, one_right) = (Tally { first_attempts: 1, wrong: 1 }, Tally { first_attempts: 1 })
  (earlier_attempts, choice, tally, is_due) = each(
    (5, at_closing, one_wrong, true),
    (6, at_closing, one_wrong, false),
    (2, every_four_hours, one_right, false),
  )

  var before = sample()
  before.tallies.put(("tried", 0), Tally { first_attempts: earlier_attempts, wrong: 1 })
  for is_unclear in [false, true] {
    broken = broken_in(before, "cy", db => {
      acknowledged: Int? = if choice == every_four_hours { choice } else { none }
      put_answer(edit db, "cy", attempt(1, choice), acknowledged: acknowledged)
      db.tallies.put(("tried", 1), Tally { ..tally, is_unclear })
    })

    expect if is_unclear == is_due {
      broken is none
    } else {
      broken == "a third wrong, both in a round and overall, marks it unclear for good"
    }
  }
}

test "a clarification clears the mark, and nothing else does" {
  rule = "a clarification clears the mark, and nothing else does"
  marked = Tally { first_attempts: 1, wrong: 1, is_unclear: true }
  added = Clarification { text: "At night too.", writer_id: "maya", at: Moment.epoch() }
  var before = sample()
  before.tallies.put(("tried", 1), marked)
  var clarified = before.notices.get("tried") else panic("it's in the sample")
  clarified.clarifications.push(added)
  expect broken_in(before, "maya", db => db.notices.put("tried", clarified)) is none

  // No mutation can save these rows, so it takes them to get past the other rules.
  for key in [("tried", 2), ("fresh", 0)] { before.tallies.put(key, marked) }
  expect broken_in(before, "maya", db => db.notices.put("tried", clarified)) == rule
  expect broken_in(before, "maya", db => db.notices.remove("fresh")) == rule
}

test "a tally is of a round that has begun" {
  key = each(("tried", 2), ("fresh", 0), ("deleted", 0))
  expect broken_by("maya", db => db.tallies.put(key, Tally {}))
    == "a tally is of a round that has begun"
}

test "a clarification is never changed" {
  rule = "a clarification is never changed"
  expect broken_by_notice("maya", "tried", notice => notice.clarifications.clear()) == rule
  expect broken_by_notice("maya", "tried", notice => { notice.clarifications[0].text = "No." })
    == rule
}

test "staff ask in their own name, and can't reply or share" {
  asked = Comment { text: "Why?", asker_id: "ann", at: Moment.epoch() }
  reply = Reply { text: "Because.", writer_id: "maya", at: Moment.epoch() }
  expect broken_by("ann", db => db.comments.put(("tried", "1"), asked)) is none
  for forged in [
    Comment { ..asked, asker_id: "bo" },
    Comment { ..asked, reply },
    Comment { ..asked, is_shared: true },
  ] {
    expect broken_by("ann", db => db.comments.put(("tried", "1"), forged)) is not none
  }

  expect broken_by("ann", db => {
    db.comments.put(("tried", "1"), asked)
    share(edit db, "1")
  }) == "staff ask in their own name, and can't reply or share"
}

test "only its own Show to all can share a comment" {
  rule = "only its own Show to all can share a comment"
  expect broken_by("maya", db => share(edit db, "replied")) is none
  expect broken_by_comment("maya", comment => { comment.is_shared = true }) == rule
  added = Comment { text: "Why?", asker_id: "maya", at: Moment.epoch(), is_shared: true }
  expect broken_by("maya", db => {
    share(edit db, "replied")
    db.comments.put(("tried", "1"), added)
  }) == rule

  // Hiding it needs no switch, but the earlier one can't be used to share it again.
  var shown = sample()
  share(edit shown, "replied")
  var hidden = copy shown
  _ = hidden.comments.update(("tried", "replied"), comment => { comment.is_shared = false })
  for (before, is_shared) in [(shown, false), (hidden, true)] {
    broken = broken_in(before, "maya", db => {
      _ = db.comments.update(("tried", "replied"), comment => { comment.is_shared = is_shared })
    })

    expect if is_shared { broken == rule } else { broken is none }
  }
}

test "staff can't ask about a notice that isn't on their board, or remove a reply" {
  rule = "staff ask in their own name, and can't reply or share"
  asked = Comment { text: "Why?", asker_id: "ann", at: Moment.epoch() }
  expect broken_by("ann", db => db.comments.put(("deleted", "1"), asked)) == rule
  expect broken_by("ann", db => db.comments.remove(("tried", "replied"))) == rule
}

test "nobody has over ten comments on a notice waiting for a reply" {
  rule = "nobody has over ten comments on a notice waiting for a reply"
  asked = Comment { text: "Why?", asker_id: "ann", at: Moment.epoch() }
  var before = sample()
  for n in 1..=9 { before.comments.put(("tried", "{n}"), asked) }
  expect broken_in(before, "ann", db => db.comments.put(("tried", "10"), asked)) is none
  before.comments.put(("tried", "10"), asked)
  expect broken_in(before, "ann", db => db.comments.put(("tried", "11"), asked)) == rule
  expect broken_in(before, "ann", db => db.comments.put(("fresh", "11"), asked)) is none

  // A manager can still deal with more, which an earlier release may have saved.
  before.comments.put(("tried", "11"), asked)
  expect broken_in(before, "maya", db => share(edit db, "11")) is none
}
