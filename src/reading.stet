// One notice, as the person who is reading it sees it.
import time
import server/backend { User }
import ./access
import ./account
import ./differences { Differences }
import ./news { News }
import ./roles { Role }
import ./saved/answer_rows { Acknowledgement }
import ./saved/notice_rows { Message, Notice, Version }
import ./state { State }
import ./teams

pub data SignedText { text: Message, writer: Text, at: Moment }

pub fn signed(db: State, text: Message, writer_id: Str, at: Moment) -> SignedText {
  SignedText { text, writer: account.name_of(db, writer_id), at }
}

// This has no id or wording, since that edition may no longer be for the reader's team.
pub data EarlierAcknowledgement { edition: Int, at: Moment }

// `edition` is the earlier one's number. If that isn't for the reader's team, `differences` is
// none.
pub data Comparison { edition: Int, differences: Differences? }

// `wrong_choices` and both acknowledgements are the reader's own. For staff, `is_unclear` is false.
pub data ShownNotice {
  id: Text,
  version: Version,
  edition: Int,
  writer: Text,
  posted_at: Moment,
  audience: Text,
  due: time.Date?,
  clarifications: List<SignedText>,
  is_unclear: Bool,
  is_archived: Bool,
  is_replaced: Bool,
  latest_id: Text?,
  may_edit: Bool,
  may_delete: Bool,
  wrong_choices: List<Int>,
  acknowledgement: Acknowledgement?,
  acknowledged_earlier: EarlierAcknowledgement?,
  comparison: Comparison?,
  unread: News?,
}

export query open(user: User, db: State, id: Text) -> ShownNotice {
  claim succeeds == db.is_readable_by(id, user)
  claim if succeeds { result.is_unclear == db.is_marked_for(id, user) }

  // This is the version that a pick needs, so a screen that's up to date can always answer.
  claim if succeeds {
    db.notices.row(id) is some(saved) and result.version.is_that_of(saved)
  }

  // A clarification clears the mark, so it has to reach everyone who reads the notice.
  claim if succeeds and db.notices.row(id) is some(saved) {
    result.clarifications.map(shown => shown.text) == saved.clarifications.map(added => added.text)
  }

  // Nobody is told that they've acknowledged unless the roster has it too.
  claim if succeeds {
    result.acknowledgement == db.answer(id, user.id)?.acknowledgement
  }

  // Nobody gets a link to an edition that isn't for them.
  claim if succeeds and result.latest_id is some(latest_id) { db.is_readable_by(latest_id, user) }

  // Every edition but the first is compared with an earlier one.
  claim if succeeds and db.notices.row(id) is some(saved) {
    (result.comparison is none) == (saved.revision is none)
  }

  // The differences are true to what's saved, and are sent just when the reader may open the
  // earlier edition. That's the one just before, or for staff it may be one that they acknowledged.
  claim if succeeds and db.notices.row(id) is some(saved) and result.comparison is some(shown) {
    any earlier_id: Text {
      db.notices.row(earlier_id) is some(earlier)
        and shown.edition == (earlier.revision?.edition else 1)
        and (shown.differences is not none) == db.is_readable_by(earlier_id, user)
        and (if shown.differences is some(found) {
          found.are_between(earlier.wording, saved.wording)
            and found.are_empty_just_if_same(earlier.wording, saved.wording)
        })
        and (saved.revision?.previous_id == earlier_id
          or (user.role < Role.manager.rank()
            and db.acknowledged_at(earlier_id, user.id) is not none))
    }
  }

  notice = access.notice(db, user, id)
  answer = access.own_answer(db, user, id)
  acknowledged_id = last_acknowledged_id(db, user, id, notice)
  may_edit = access.may_rewrite(user.id, user.role, notice) and not notice.is_replaced()
  ShownNotice {
    id,
    version: notice.version(),
    edition: notice.edition(),
    writer: account.name_of(db, notice.writer_id),
    posted_at: notice.posted_at,
    audience: teams.audience(db, notice),
    due: notice.addressing.due,
    clarifications: notice.clarifications.map(
      added => signed(db, added.text, added.writer_id, added.at)
    ),
    is_unclear: access.sees_as_unclear(db, user, id, notice),
    is_archived: notice.is_archived,
    is_replaced: notice.is_replaced(),
    latest_id: access.latest_id(db, user, id, notice),
    may_edit,
    may_delete: may_edit and not notice.has_other_editions() and not db.has_been_tried(id),
    wrong_choices: answer?.wrong_choices else [],
    acknowledgement: answer?.acknowledgement,
    acknowledged_earlier: acknowledged_earlier(db, user, acknowledged_id),
    comparison: compare(db, user, notice, acknowledged_id),
    unread: news.unread(db, user, id, notice),
  }
}

// The id of the last edition before this one that `user` acknowledged.
fn last_acknowledged_id(db: State, user: User, id: Str, notice: Notice) -> Text? {
  db.edition_ids(id, notice).last_where(other_id => {
    access.own_answer(db, user, other_id)?.acknowledgement is not none
      and db.notices.get(other_id) is some(other)
      and other.edition() < notice.edition()
  })
}

fn acknowledged_earlier(db: State, user: User, acknowledged_id: Text?) -> EarlierAcknowledgement? {
  earlier_id = try acknowledged_id
  EarlierAcknowledgement {
    edition: try db.notices.get(earlier_id)?.edition(),
    at: try access.own_answer(db, user, earlier_id)?.acknowledgement?.at,
  }
}

fn compare(db: State, user: User, notice: Notice, acknowledged_id: Text?) -> Comparison? {
  earlier_id = try access.compared_id(user, notice, acknowledged_id)
  earlier = db.notices.get(earlier_id) else panic("no edition of a revised notice is deleted")
  Comparison {
    edition: earlier.edition(),
    differences: if access.may_open(db, user, earlier) {
      differences.between(earlier.wording, notice.wording)
    } else {
      none
    },
  }
}
