// How managers look after a notice once it's up.
import calls { Seen }
import server/backend { Tx }
import ./access
import ./roles { Manager }
import ./rules
import ./saved/notice_rows { Clarification, Message, Notice, Version }
import ./state { State }

// This begins a new round, which has no first attempts yet, and so isn't marked unclear.
export mutation clarify(
  manager: Manager,
  edit db: State,
  edit tx: Tx,
  id: Text,
  seen: Seen<Version>,
  text: Message,
) {
  // A manager can always clear the mark, as long as they've seen the notice as it is.
  claim succeeds
    == ((old db).notices.row(id) is some(saved)
      and not saved.is_archived
      and seen.value.is_that_of(saved))
  claim if succeeds { db.notices.row(id)?.clarifications.last()?.text == text }
  claim if succeeds and (old db).is_valid() { not rules.is_marked(db, id) }

  var notice = access.still_open(access.managed_notice(db, manager, id))
  seen.check_unchanged(
    notice.version(),
    message: "Another manager has just changed this notice. Read it before you add to it.",
  )
  notice.clarifications.push(Clarification {
    id: tx.new_id(),
    text,
    writer_id: tx.user_id,
    at: tx.now,
  })

  db.notices.put(id, notice)
}

export mutation set_archived(manager: Manager, edit db: State, id: Text, is_archived: Bool) {
  notice = access.managed_notice(db, manager, id)
  if not is_archived { access.check_is_latest(notice) }
  db.notices.put(id, Notice { ..notice, is_archived })
}
