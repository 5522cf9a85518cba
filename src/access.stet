// Who may see and do what. Queries and mutations get their rows from these functions, and don't
// test the user themselves.
import calls
import server/backend { User }
import server/private_rows
import ./roles { Manager }
import ./saved/notice_rows { Notice }
import ./state { State }

// The notices that `user` may read, with their ids, newest first.
pub fn notices(db: State, _user: User) -> List<(Text, Notice)> {
  db.notices.all().reversed().to_list()
}

const no_such_notice = "That notice isn't on your board. It may have been deleted."

// Any manager may look after any notice.
pub fn managed_notice(db: State, _manager: Manager, id: Str) -> Notice {
  db.notices.get(id) else fail calls.not_found(no_such_notice)
}

// Returns the notice if `manager` may edit or delete it.
pub fn notice_to_rewrite(db: State, manager: Manager, id: Str) -> Notice {
  found = managed_notice(db, manager, id)
  if found.writer_id != manager.id and not roles.is_admin(manager.role) {
    fail calls.forbidden("Only its writer or an admin can edit or delete a notice.")
  }

  found
}

// Only a manager's call has a `Manager` to pass.
pub fn right_choice(db: State, _manager: Manager, id: Str) -> Int? {
  stored = try db.right_choices.get(id)
  stored.read(private_rows.read_as(stored.owner))
}
