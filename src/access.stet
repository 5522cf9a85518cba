// Who may see and do what. Queries and mutations get their rows from these functions, and don't
// test the user themselves.
import server/backend { User }
import ./saved/notice_rows { Notice }
import ./state { State }

// The notices that `user` may read, with their ids, newest first.
pub fn notices(db: State, _user: User) -> List<(Text, Notice)> {
  db.notices.all().reversed().to_list()
}
