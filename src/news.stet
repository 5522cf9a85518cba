// What has happened on a notice that its reader would otherwise miss: a reply to what they asked,
// or a clarification that came after they'd acknowledged it.
import server/backend { User }
import ./access
import ./saved/answer_rows { Acknowledgement }
import ./saved/news_rows { Stamp }
import ./saved/notice_rows { Clarification, Notice }
import ./state { State }

pub type Kind = clarification | reply

pub data News { kind: Kind, stamp: Stamp }

// The latest news that `user` hasn't read.
pub fn unread(db: State, user: User, id: Str, notice: Notice) -> News? {
  var found = access.own_comments(db, user, id)
    .filter_map(comment => comment.reply)
    .map(reply => News { kind: :reply, stamp: (reply.id, reply.at) })

  if access.own_answer(db, user, id)?.acknowledgement is some(acknowledgement)
      and latest_since(notice, acknowledgement) is some(added) {
    found.push(News { kind: :clarification, stamp: (added.id, added.at) })
  }

  through = last_read(db, user, id)
  found.filter(item => item.stamp > through).max_by(item => item.stamp)
}

// The notice's last clarification, if that came after the acknowledgement.
fn latest_since(notice: Notice, acknowledgement: Acknowledgement) -> Clarification? {
  added = try notice.clarifications.last()
  is_later = match acknowledgement.round {
    some(round) => notice.round() > round

    // An earlier release saved this, so one that has an id is later. Otherwise there are only the
    // times to go by, and if they're equal, a needless flag does less harm.
    none => added.id != "" or added.at >= acknowledgement.at
  }

  if is_later { added } else { none }
}

fn last_read(db: State, user: User, id: Str) -> Stamp {
  db.last_read.get((id, user.id)) else ("", db.read_through.get((id, user.id)) else Moment.epoch())
}

// The page passes the stamp of the news that it showed, so anything later stays unread.
export mutation mark_read(user: User, edit db: State, id: Text, through: Stamp) {
  latest = unread(db, user, id, access.notice(db, user, id)) else return
  if through >= latest.stamp { db.last_read.put((id, user.id), latest.stamp) }
}
