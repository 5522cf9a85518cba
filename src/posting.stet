// How managers post notices, and edit, revise or delete them.
import calls { Edit, Seen }
import json { Json }
import time
import server/backend { Tx }
import server/private_rows { Private }
import ../share/refusals { read_it_first }
import ./access
import ./roles { Manager }
import ./saved/notice_rows { Addressing, Notice, Revision, Wording }
import ./state { State }
import ./teams

// What a manager fills in. It has the right choice, so it's never sent to staff.
// `last_read` stays on their device. It's how a revision's draft keeps its `Original`, as JSON.
pub data Details {
  wording: Wording,
  right_choice: Int?,
  addressing: Addressing,
  last_read: Text = "",
}

pub Details is Json { skip last_read }

// The rules can't see a request, so they'd let another choice be saved as right.
spec fn Details.are_saved(self, db: State, id: Str) -> Bool {
  db.notices.row(id) is some(notice)
    and notice.wording == @wording
    and notice.addressing == @addressing
    and db.right_choice(id) == @right_choice
}

export query details(manager: Manager, db: State, id: Text) -> Details {
  saved_details(db, manager, id)
}

export query has_been_tried(_: Manager, db: State, id: Text) -> Bool { db.has_been_tried(id) }

// Returns the new notice's id.
export mutation post(_: Manager, edit db: State, edit tx: Tx, typed: Details) -> Text {
  claim if succeeds { typed.are_saved(db, result) }

  add_edition(edit db, edit tx, typed, none)
}

// What a manager had in front of them when they began a revision. `round` is how many
// clarifications it had.
pub data Original { details: Details, round: Int }

pub Original is Json

// Posts the next edition in place of this one, and returns its id.
export mutation revise(
  manager: Manager,
  edit db: State,
  edit tx: Tx,
  id: Text,
  seen: Seen<Original>,
  typed: Details,
) -> Text {
  claim if succeeds { typed.are_saved(db, result) }
  claim if succeeds {
    db.notices.row(id)?.replaced_by == result
      and db.notices.row(result) is some(next)
      and next.writer_id == tx.user_id
      and not next.is_archived
      and next.clarifications.size == 0
  }

  // Nobody replaces an edit or a clarification that they haven't seen.
  claim if succeeds and (old db).notices.row(id) is some(saved) {
    seen.value.details.wording == saved.wording
      and seen.value.details.right_choice == (old db).right_choice(id)
      and seen.value.details.addressing.team_ids == saved.teams()
      and seen.value.details.addressing.due == saved.addressing.due
      and seen.value.round == saved.clarifications.size
  }

  // No attempt, acknowledgement, count or comment is moved, copied or lost.
  claim identical(db, State { ..old db, notices: db.notices, right_choices: db.right_choices })

  notice = access.notice_to_rewrite(db, manager, tx, id)
  seen.check_unchanged(
    Original { details: saved_details(db, manager, id), round: notice.round() },
    message: read_it_first,
  )
  revision = Revision {
    edition: notice.edition() + 1,
    first_id: notice.first_id(id),
    previous_id: id,
  }

  next_id = add_edition(edit db, edit tx, typed, revision)
  db.notices.put(id, Notice { ..notice, is_archived: true, replaced_by: next_id })
  next_id
}

fn add_edition(edit db: State, edit tx: Tx, typed: Details, revision: Revision?) -> Text {
  right_choice = checked_right_choice(typed)
  check_what_changed(typed.wording, revision)
  check_addressing(db, typed.addressing, none, tx.now)
  id = tx.new_id()
  db.notices.insert(id, Notice {
    wording: typed.wording,
    addressing: typed.addressing,
    writer_id: tx.user_id,
    posted_at: tx.now,
    revision,
  })

  db.right_choices.insert(id, Private(tx.user_id, right_choice))
  id
}

// Once the question has been tried, only the addressing can change.
export mutation update(
  manager: Manager,
  edit db: State,
  edit tx: Tx,
  id: Text,
  change: Edit<Details>,
) -> Details {
  claim if succeeds { result.are_saved(db, id) }

  // Without this, part of an edit could be dropped from both the reply and what's saved.
  claim if succeeds {
    every sent: (Details, Details) {
      if identical(change, Edit.of(sent.0, sent.1)) { result == sent.1 }
    }
  }

  (notice, saved) = (access.notice_to_rewrite(db, manager, tx, id), saved_details(db, manager, id))
  typed = change.over(saved)
  check_what_changed(typed.wording, notice.revision)
  check_addressing(db, typed.addressing, saved.addressing.due, tx.now)
  if typed.wording != saved.wording or typed.right_choice != saved.right_choice {
    check_untried(db, id)
    db.right_choices.put(id, Private(notice.writer_id, checked_right_choice(typed)))
  }

  db.notices.put(id, Notice { ..notice, wording: typed.wording, addressing: typed.addressing })
  typed
}

export mutation delete(
  manager: Manager,
  edit db: State,
  edit tx: Tx,
  id: Text,
  seen: Seen<Wording>,
) {
  if not db.notices.has(id) { return }
  notice = access.notice_to_rewrite(db, manager, tx, id)
  seen.check_unchanged(notice.wording)
  if notice.has_other_editions() {
    fail calls.invalid("A notice that has been revised can't be deleted. You can archive it.")
  }

  check_untried(db, id)
  db.notices.remove(id)
  db.right_choices.remove(id)
  for key in db.comments.all().under(id).keys() {
    invariant every other: (Text, Text) {
      db.comments.row(other) is none
        or identical(db.comments.row(other), (old db).comments.row(other))
    }

    db.comments.remove(key)
  }

  for key in db.last_read.all().under(id).keys() { db.last_read.remove(key) }
  for key in db.read_through.all().under(id).keys() { db.read_through.remove(key) }
}

fn check_untried(db: State, id: Str) {
  if db.has_been_tried(id) {
    fail calls.invalid(
      "Someone has tried this question, so the notice can't be reworded or deleted. You can clarify it, revise it, or archive it."
    )
  }
}

fn check_what_changed(typed: Wording, revision: Revision?) {
  if revision is not none and typed.what_changed is none {
    fail calls.invalid("Say what changed, in up to 300 characters.")
  }

  if revision is none and typed.what_changed is not none {
    fail calls.invalid("Only a revision can say what changed.")
  }
}

// A due date that has passed may be kept, but not chosen. The server doesn't know the writer's time
// zone, so it goes by the last one on Earth.
fn check_addressing(db: State, typed: Addressing, saved_due: time.Date?, now: Moment) {
  if Set.of(typed.team_ids).size != typed.team_ids.size {
    fail calls.invalid("A team is listed more than once. List each one just once.")
  }

  for id in typed.team_ids { _ = teams.name_of(db, id) }
  if typed.due != saved_due and typed.due is some(due) and due < time.date(now - 12h) {
    fail calls.invalid("That date has already passed.")
  }
}

fn saved_details(db: State, manager: Manager, id: Str) -> Details {
  notice = access.managed_notice(db, manager, id)
  Details {
    wording: notice.wording,
    right_choice: access.right_choice(db, manager, id),
    addressing: Addressing { ..notice.addressing, team_ids: notice.teams() },
  }
}

// Refuses a question that staff couldn't fairly answer.
fn checked_right_choice(typed: Details) -> Int {
  if typed.wording.repeats_a_choice() {
    fail calls.invalid("Two of the choices are the same. Make each one different.")
  }

  if typed.right_choice is some(id) and typed.wording.has_choice(id) { return id }
  fail calls.invalid("Mark which choice is the right one.")
}
