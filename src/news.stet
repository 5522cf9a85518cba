// What has happened on a notice that its reader would otherwise miss: a reply to what they asked,
// or a clarification that came after they'd acknowledged it.
import server/backend { User }
import ./access
import ./saved/notice_rows { Notice }
import ./state { State }

pub type Kind = clarification | reply

pub data News { kind: Kind, at: Moment }

// The latest news that `user` hasn't read.
pub fn unread(db: State, user: User, id: Str, notice: Notice) -> News? {
  var found = access.own_comments(db, user, id)
    .filter_map(comment => comment.reply.map(reply => News { kind: :reply, at: reply.at }))

  // If the times are equal, either may have come first, and a needless flag does less harm.
  if access.own_answer(db, user, id)?.acknowledgement is some(acknowledgement)
      and notice.clarifications.last() is some(added)
      and added.at >= acknowledgement.at {
    found.push(News { kind: :clarification, at: added.at })
  }

  read_through = db.read_through.get((id, user.id)) else Moment.epoch()
  found.filter(item => item.at > read_through).max_by(item => item.at)
}

// The page passes the time of the news that it showed, so anything later stays unread.
export mutation mark_read(user: User, edit db: State, id: Text, through: Moment) {
  latest = unread(db, user, id, access.notice(db, user, id)) else return
  if through >= latest.at { db.read_through.put((id, user.id), latest.at) }
}
