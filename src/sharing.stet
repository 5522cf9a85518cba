// The Show to all switch. main.stet lets only this file's routes share a comment, so add no other
// export here.
import calls { Seen }
import server/backend { User }
import ./access
import ./roles { Manager }
import ./saved/comment_rows { Comment }
import ./saved/notice_rows { Message }
import ./state { State }

// Hiding a comment can do no harm, so that works from any screen.
export mutation set_shared(
  manager: Manager,
  edit db: State,
  comment_id: Text,
  id: Text,
  seen_reply: Seen<Message?>,
  is_shared: Bool,
) {
  // Nobody shares a reply that they haven't read.
  claim if succeeds and db.comments.row((id, comment_id)) is some(saved) {
    saved.is_shared == is_shared and (not is_shared or saved.reply?.text == seen_reply.value)
  }

  // The rules can't see a request, so they'd let this switch on another comment.
  claim db.comments.differs_only_at((old db).comments, (id, comment_id))

  comment = access.comment(db, User.of_staff(manager), id, comment_id)
  if is_shared {
    seen_reply.check_unchanged(comment.reply?.text)
    db.show_to_all.switch_on((id, comment_id))
  }

  db.comments.put((id, comment_id), Comment { ..comment, is_shared })
}
