// How managers post notices, and edit or delete them.
import calls { Edit, Seen }
import server/backend { Tx }
import server/private_rows { Private }
import ./access
import ./roles { Manager }
import ./saved/notice_rows { Notice, Wording }
import ./state { State }

// What a manager fills in. It has the right choice, so it's never sent to staff.
pub data Details { wording: Wording, right_choice: Int? }

export query details(manager: Manager, db: State, id: Text) -> Details {
  saved_details(db, manager, id)
}

// Returns the new notice's id.
export mutation post(_: Manager, edit db: State, edit tx: Tx, typed: Details) -> Text {
  right_choice = checked_right_choice(typed)
  id = tx.new_id()
  db.notices.insert(id, Notice { wording: typed.wording, writer_id: tx.user_id, posted_at: tx.now })
  db.right_choices.insert(id, Private(tx.user_id, right_choice))
  id
}

export mutation update(
  manager: Manager,
  edit db: State,
  id: Text,
  change: Edit<Details>,
) -> Details {
  notice = access.notice_to_rewrite(db, manager, id)
  typed = change.over(saved_details(db, manager, id))
  db.right_choices.put(id, Private(notice.writer_id, checked_right_choice(typed)))
  db.notices.put(id, Notice { ..notice, wording: typed.wording })
  typed
}

export mutation delete(manager: Manager, edit db: State, id: Text, seen: Seen<Wording>) {
  if not db.notices.has(id) { return }
  seen.check_unchanged(access.notice_to_rewrite(db, manager, id).wording)
  db.notices.remove(id)
  db.right_choices.remove(id)
}

fn saved_details(db: State, manager: Manager, id: Str) -> Details {
  notice = access.managed_notice(db, manager, id)
  Details { wording: notice.wording, right_choice: access.right_choice(db, manager, id) }
}

// Refuses a question that staff couldn't fairly answer.
fn checked_right_choice(typed: Details) -> Int {
  if typed.wording.repeats_a_choice() {
    fail calls.invalid("Two of the choices are the same. Make each one different.")
  }

  if typed.right_choice is some(id) and typed.wording.has_choice(id) { return id }
  fail calls.invalid("Mark which choice is the right one.")
}
