// One notice, as the person who is reading it sees it.
import server/backend { User }
import ./access
import ./account
import ./saved/answer_rows { Acknowledgement }
import ./saved/notice_rows { Wording }
import ./state { State }

// `wrong_choices` and `acknowledgement` are the reader's own.
pub data ShownNotice {
  id: Text,
  wording: Wording,
  writer: Text,
  posted_at: Moment,
  wrong_choices: List<Int>,
  acknowledgement: Acknowledgement?,
}

export query open(user: User, db: State, id: Text) -> ShownNotice {
  notice = access.notice(db, user, id)
  answer = access.own_answer(db, user, id)
  ShownNotice {
    id,
    wording: notice.wording,
    writer: account.name_of(db, notice.writer_id),
    posted_at: notice.posted_at,
    wrong_choices: answer?.wrong_choices else [],
    acknowledgement: answer?.acknowledgement,
  }
}
