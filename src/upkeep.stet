// How managers look after a notice once it's up.
import calls { Seen }
import server/backend { Tx }
import ./access
import ./roles { Manager }
import ./saved/notice_rows { Clarification, Message, Notice, Version }
import ./state { State }

// This begins a new round, which has no first attempts yet, and so isn't marked unclear.
export mutation clarify(
  manager: Manager,
  edit db: State,
  edit tx: Tx,
  id: Text,
  seen: Seen<Version>,
  text: Message,
) {
  var notice = access.still_open(access.managed_notice(db, manager, id))
  seen.check_unchanged(
    notice.version(),
    message: "Another manager has just changed this notice. Read it before you add to it.",
  )
  notice.clarifications.push(Clarification { text, writer_id: tx.user_id, at: tx.now })
  db.notices.put(id, notice)
}

export mutation set_archived(manager: Manager, edit db: State, id: Text, is_archived: Bool) {
  db.notices.put(id, Notice { ..access.managed_notice(db, manager, id), is_archived })
}
