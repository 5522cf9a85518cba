// What each rule in state.stet means. A rule compares the State `before` a change and `after` it.
import server/saved_state { Tx }
import ./roles
import ./state { State }

pub fn only_managers_manage(before: State, after: State, tx: Tx) -> Bool {
  roles.is_manager(tx.role)
    or (after.notices.all_changes(before.notices, (_, _, _) => false)
      and after.right_choices.all_changes(before.right_choices, (_, _, _) => false))
}

pub fn posted_in_own_name(before: State, after: State, tx: Tx) -> Bool {
  after.notices.all_new_values(before.notices, notice => notice.writer_id, id => id == tx.user_id)
}
