// Who may see and do what. Queries and mutations get their rows from these functions, and don't
// test the user themselves.
import calls
import server/backend { Tx, User }
import server/members { Member }
import server/private_rows
import ./roles { Manager }
import ./saved/answer_rows { Answer, FirstAttempt }
import ./saved/comment_rows { Comment }
import ./saved/notice_rows { Notice }
import ./state { Comments, State }

// ## Notices

// The notices that `user` may read, with their ids, newest first.
pub fn notices(db: State, user: User) -> List<(Text, Notice)> {
  claim every (id, found) in result {
    identical(db.notices.row(id), some(found)) and db.is_readable_by(id, user)
  }

  claim every id: Text {
    if db.is_readable_by(id, user) {
      any row in result { row.0 == id }
    }
  }

  (is_manager, team_id) = (roles.is_manager(user.role), db.team_of.get(user.id))
  db.notices.all().reversed().to_list().filter(((_, found)) => is_manager or is_for(found, team_id))
}

// Whether the notice is for staff in this team, or with none, for those who aren't in one.
pub fn is_for(found: Notice, team_id: Text?) -> Bool {
  team_ids = found.addressing.team_ids
  team_ids.is_empty() or (team_id is some(id) and team_ids.has(id))
}

const no_such_notice = "That notice isn't on your board. It may have been deleted."

pub fn notice(db: State, user: User, id: Str) -> Notice {
  found = db.notices.get(id) else fail calls.not_found(no_such_notice)
  if may_open(db, user, found) { return found }
  fail calls.not_found(no_such_notice)
}

pub fn may_open(db: State, user: User, found: Notice) -> Bool {
  roles.is_manager(user.role) or is_for(found, db.team_of.get(user.id))
}

// The id of the latest edition, if this one has been replaced and `user` may open that.
pub fn latest_id(db: State, user: User, id: Str, found: Notice) -> Text? {
  if not found.is_replaced() { return none }
  last_id = try db.edition_ids(id, found).last()
  if may_open(db, user, try db.notices.get(last_id)) { last_id } else { none }
}

// The id of the edition that `user` compares this one with, given the last earlier one that they
// acknowledged. They may not be allowed to open it.
pub fn compared_id(user: User, found: Notice, acknowledged_id: Text?) -> Text? {
  previous_id = try found.revision?.previous_id
  if roles.is_manager(user.role) { previous_id } else { acknowledged_id else previous_id }
}

pub fn notice_to_answer(db: State, user: User, id: Str) -> Notice {
  if roles.is_manager(user.role) {
    fail calls.forbidden("Managers don't answer, since they can see the right choice.")
  }

  still_open(notice(db, user, id))
}

pub fn notice_to_ask_about(db: State, user: User, id: Str) -> Notice {
  if roles.is_manager(user.role) {
    fail calls.forbidden("Managers add to a notice by clarifying it.")
  }

  still_open(notice(db, user, id))
}

// An archived notice can only be read.
pub fn still_open(take found: Notice) -> Notice {
  check_is_latest(found)
  if found.is_archived {
    fail calls.invalid("This notice has been archived, so nothing more can be added to it.")
  }

  found
}

pub fn check_is_latest(found: Notice) {
  if found.is_replaced() {
    fail calls.invalid("This edition has been replaced by a later one.")
  }
}

// Any manager may look after any notice.
pub fn managed_notice(db: State, _manager: Manager, id: Str) -> Notice {
  db.notices.get(id) else fail calls.not_found(no_such_notice)
}

// Every notice with its id, newest first.
pub fn managed_notices(db: State, _manager: Manager) -> List<(Text, Notice)> {
  db.notices.all().reversed().to_list()
}

pub fn may_rewrite(user_id: Str, role: Int, found: Notice) -> Bool {
  roles.is_admin(role) or (roles.is_manager(role) and found.writer_id == user_id)
}

// Returns the notice if `manager` may edit, revise or delete it. It asks `tx` who that is, as the
// rules do.
pub fn notice_to_rewrite(db: State, manager: Manager, tx: Tx, id: Str) -> Notice {
  found = managed_notice(db, manager, id)
  if not may_rewrite(tx.user_id, tx.role, found) {
    fail calls.forbidden("Only its writer or an admin can edit, revise or delete a notice.")
  }

  check_is_latest(found)
  found
}

// The mark would tell staff that a colleague was wrong, so to them no notice is unclear.
pub fn sees_as_unclear(db: State, user: User, id: Str, found: Notice) -> Bool {
  roles.is_manager(user.role) and db.tallies.get((id, found.round()))?.is_unclear == true
}

// ## Right choices and answers

// Only a manager's call has a `Manager` to pass.
pub fn right_choice(db: State, _manager: Manager, id: Str) -> Int? {
  stored = try db.right_choices.get(id)
  stored.read(private_rows.read_as(stored.owner))
}

// This would give the right choice away, so only `answering.pick` may call it, which saves the try.
pub fn is_right(db: State, id: Str, choice: Int) -> Bool {
  stored = db.right_choices.get(id) else return false
  stored.read(private_rows.read_as(stored.owner)) == choice
}

pub fn own_answer(db: State, user: User, id: Str) -> Answer? {
  stored = try db.answers.get((id, user.id))
  stored.read(private_rows.read_as(user.id)) else panic("an answer is saved under its owner's id")
}

// A manager gets the first attempts without who made them.
pub fn first_attempts(db: State, _manager: Manager, id: Str) -> List<FirstAttempt> {
  claim result == db.first_attempts(id)

  rows = db.answers.all().under(id).to_list()
  spec wanted = db.answers.entries().filter(((key, _)) => key.0 == id)
  prove every row in rows { row.0.0 == id }
  prove every row in rows { wanted.has(row) }
  prove every row in wanted { rows.has(row) }
  prove every i in 1..rows.size { rows[i - 1].0 < rows[i].0 }
  prove every i in 1..wanted.size { wanted[i - 1].0 < wanted[i].0 }
  proof same_members_sorted(rows, wanted, (one, other) => one.0 < other.0)
  rows.filter_map(((_, row)) => row.read(private_rows.read_as(row.owner))?.first)
}

// When each person acknowledged the notice, by their id.
pub fn acknowledgements(db: State, _manager: Manager, id: Str) -> Map<Text, Moment> {
  claim if db.is_valid() {
    every person_id: Text { result.get(person_id) == db.acknowledged_at(id, person_id) }
  }

  var times = Map<Text, Moment>()
  for row in db.answers.all().under(id) {
    invariant if db.is_valid() {
      every person_id: Text {
        times.get(person_id)
          == if _rest.rows_left().get((id, person_id)) is none {
            db.acknowledged_at(id, person_id)
          } else {
            none
          }
      }
    }

    stored = row.value()
    answer = stored.read(private_rows.read_as(stored.owner))
    if answer?.acknowledgement is some(acknowledgement) { times[stored.owner] = acknowledgement.at }
  }

  times
}

pub fn acknowledged_at(db: State, _manager: Manager, id: Str, person_id: Str) -> Moment? {
  claim result == db.acknowledged_at(id, person_id)

  stored = try db.answers.get((id, person_id))
  stored.read(private_rows.read_as(stored.owner))?.acknowledgement?.at
}

// This is for a job, which has no caller, so only `reminders.deliver` may use it.
pub fn has_acknowledged(db: State, id: Str, person_id: Str) -> Bool {
  stored = db.answers.get((id, person_id)) else return false
  stored.read(private_rows.read_as(stored.owner))?.acknowledgement is not none
}

// ## Comments

// The comments on a notice that `user` may read, with their ids, oldest first.
pub fn comments(db: State, user: User, id: Str) -> List<(Text, Comment)> {
  _ = notice(db, user, id)
  readable(db.comments, user, id, own_answer(db, user, id))
}

// This isn't given the whole State, so the proofs in privacy.stet needn't look inside it.
fn readable(saved: Comments, user: User, id: Str, answer: Answer?) -> List<(Text, Comment)> {
  claim every (comment_id, found) in result {
    identical(saved.row((id, comment_id)), some(found)) and may_read(user, answer, found)
  }

  saved.all()
    .under(id)
    .to_list()
    .filter(((_, found)) => may_read(user, answer, found))
    .map(((key, found)) => (copy key.1, copy found))
}

// A colleague's comment might give the right choice away, so it's held back until the reader has
// found that, unless a manager has shared it.
fn may_read(user: User, answer: Answer?, found: Comment) -> Bool {
  roles.is_manager(user.role)
    or found.is_shared
    or found.asker_id == user.id
    or answer?.acknowledgement is not none
}

// How many of an edition's comments have no reply.
pub fn waiting_count(db: State, _manager: Manager, id: Str) -> Int {
  db.comments.all_by(it => it.waiting).under(id).count()
}

pub fn own_comments(db: State, user: User, id: Str) -> List<Comment> {
  db.comments.all().under(id).values().filter(found => found.asker_id == user.id)
}

pub fn comment(db: State, user: User, id: Str, comment_id: Str) -> Comment {
  _ = notice(db, user, id)
  if db.comments.get((id, comment_id)) is some(found)
      and may_read(user, own_answer(db, user, id), found) {
    return found
  }

  fail calls.not_found("That question has been removed.")
}

pub fn may_remove(user: User, found: Comment) -> Bool {
  roles.is_manager(user.role) or (found.asker_id == user.id and found.reply is none)
}

// ## People

// Whether a manager may correct this person's name for them.
pub fn may_be_renamed(member: Member) -> Bool { not roles.is_manager(member.role) }

pub fn check_may_be_renamed(member: Member) {
  if not may_be_renamed(member) {
    fail calls.forbidden("A manager's or an admin's name can only be changed by that person.")
  }
}
