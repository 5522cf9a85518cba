// What staff ask underneath a notice, and the managers' replies.
import calls { Edit, Seen }
import server/backend { Tx, User }
import ./access
import ./reading { SignedText, signed }
import ./roles { Manager, Role }
import ./saved/comment_rows { Comment, Reply }
import ./saved/notice_rows { Message }
import ./state { State }

pub data Thread {
  key id: Text,
  asked: SignedText,
  reply: SignedText?,
  is_shared: Bool,
  may_remove: Bool,
}

// `held_back` is how many more the reader will see once they've acknowledged the notice.
pub data Discussion { threads: List<Thread>, held_back: Int }

export query of(user: User, db: State, id: Text) -> Discussion {
  threads = access.comments(db, user, id).map(((comment_id, comment)) => Thread {
    id: comment_id,
    asked: signed(db, comment.text, comment.asker_id, comment.at),
    reply: comment.reply.map(reply => signed(db, reply.text, reply.writer_id, reply.at)),
    is_shared: comment.is_shared,
    may_remove: access.may_remove(user, comment),
  })

  Discussion { held_back: db.comments.count_under(id) - threads.size, threads }
}

// Without a limit, one person could make a notice too large for anyone's board to load.
const max_waiting = 10

export mutation ask(user: User, edit db: State, edit tx: Tx, id: Text, text: Message) {
  claim succeeds
    == (user.role < Role.manager.rank()
      and (old db).is_addressed_to(id, user.id)
      and (old db).notices.row(id)?.is_archived == false
      and (old db).comments.count_by(it => it.waiting, (id, user.id)) < 10)
  claim if succeeds {
    any comment_id: Text {
      (old db).comments.row((id, comment_id)) is none
        and db.comments.row((id, comment_id))?.text == text
    }
  }

  _ = access.notice_to_ask_about(db, user, id)
  if db.comments.count_by(it => it.waiting, (id, user.id)) >= max_waiting {
    fail calls.invalid(
      "You already have {max_waiting} questions waiting here. Wait for a reply, or remove one."
    )
  }

  db.comments.insert((id, tx.new_id()), Comment { text, asker_id: user.id, at: tx.now })
}

// Adds a reply, or corrects the one that's there.
export mutation reply(
  manager: Manager,
  edit db: State,
  edit tx: Tx,
  id: Text,
  comment_id: Text,
  seen_shared: Seen<Bool>,
  change: Edit<Message?>,
) -> Message? {
  // A reply can give the right choice away, so its writer has to know who will read it.
  claim if succeeds {
    db.comments.row((id, comment_id))?.is_shared == seen_shared.value
  }

  var comment = access.comment(db, User.of_staff(manager), id, comment_id)
  seen_shared.check_unchanged(
    comment.is_shared,
    message: "Another manager has just changed who sees this. Check your reply, and send it again.",
  )
  text = change.over(comment.reply?.text) else fail calls.invalid("Write a reply.")
  if comment.reply?.text != text {
    comment.reply = Reply { id: tx.new_id(), text, writer_id: tx.user_id, at: tx.now }
    db.comments.put((id, comment_id), comment)
  }

  text
}

export mutation remove(
  user: User,
  edit db: State,
  id: Text,
  comment_id: Text,
  seen_reply: Seen<Message?>,
) {
  comment = access.comment(db, user, id, comment_id)
  if not access.may_remove(user, comment) {
    fail calls.forbidden("You can only remove what you've asked, and only until it has a reply.")
  }

  seen_reply.check_unchanged(comment.reply?.text)
  db.comments.remove((id, comment_id))
}
