// The lists of notices.
import server/backend { User }
import ./access
import ./account
import ./state { State }

pub data Card { key id: Text, title: Text, writer: Text }

export query mine(user: User, db: State) -> List<Card> {
  access.notices(db, user).map(((id, notice)) => Card {
    id,
    title: notice.wording.title,
    writer: account.name_of(db, notice.writer_id),
  })
}
