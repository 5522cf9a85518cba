// The lists of notices.
import fields
import time
import server/backend { Request, User }
import server/members { Member }
import ./access
import ./account
import ./news
import ./roles { Manager }
import ./roster
import ./saved/notice_rows { Notice }
import ./state { database, State }
import ./teams

// `acknowledged_at` is the reader's own. For staff, `is_unclear` is false.
pub data Card {
  key id: Text,
  title: Text,
  edition: Int,
  is_replaced: Bool,
  excerpt: Text,
  writer: Text,
  posted_at: Moment,
  audience: Text,
  due: time.Date?,
  is_unclear: Bool,
  is_clarified: Bool,
  acknowledged_at: Moment?,
  unread: news.Kind?,
}

pub Card is fields.Fields

// `waiting` counts the comments that have no reply, on any of the notice's editions.
pub data Progress { card: Card, acknowledged: Int, outstanding: Int, waiting: Int }

// Someone who is outstanding on several notices counts once in `people_outstanding`.
pub data Overview { notices: List<Progress>, people_outstanding: Int }

// This is more than a card has room for, so it's the page that adds the "…".
const excerpt_bytes = 400

// The notices on the user's board, newest first.
export query mine(user: User, db: State) -> List<Card> {
  claim succeeds and lists_just(result, db, user, :board)

  cards(db, user, :board)
}

export query archived(user: User, db: State) -> List<Card> {
  claim succeeds and lists_just(result, db, user, :archive)

  cards(db, user, :archive)
}

// Whether any card in the user's archive is flagged.
export query archive_has_news(user: User, db: State) -> Bool {
  access.notices(db, user).any(((id, notice)) => {
    notice.is_archived and news.unread(db, user, id, notice) is not none
  })
}

export query overview(manager: Manager, request: Request) -> Overview {
  staff = roster.current_staff(database.members())
  database.read(request, db => summarize(db, manager, staff))
}

// Nobody is shown another team's notice, and nobody misses one of their own, or is wrongly told
// that they've acknowledged it.
spec fn lists_just(listed: [Card], db: State, user: User, place: Place) -> Bool {
  (every card in listed {
    belongs_in(db, user, place, card.id)
      and shows_its_mark(db, user, card)
      and card.acknowledged_at == db.acknowledged_at(card.id, user.id)
  })
    and every id: Text {
      if belongs_in(db, user, place, id) {
        any card in listed { card.id == id }
      }
    }
}

spec fn belongs_in(db: State, user: User, place: Place, id: Str) -> Bool {
  db.is_readable_by(id, user) and db.notices.row(id)?.is_archived == (place is :archive)
}

spec fn shows_its_mark(db: State, user: User, card: Card) -> Bool {
  card.is_unclear == db.is_marked_for(card.id, user)
}

type Place = board | archive

fn cards(db: State, user: User, place: Place) -> List<Card> {
  claim lists_just(result, db, user, place)

  found =
    access.notices(db, user).filter(((_, notice)) => notice.is_archived == (place is :archive))
  prove every id: Text {
    if belongs_in(db, user, place, id) {
      any row in found { row.0 == id }
    }
  }

  found.map(((id, notice)) => card_for(db, user, id, notice))
}

fn card_for(db: State, user: User, id: Str, notice: Notice) -> Card {
  claim result.id == id and result.acknowledged_at == db.acknowledged_at(id, user.id)
  claim if identical(db.notices.row(id), some(notice)) { shows_its_mark(db, user, result) }

  Card {
    id,
    title: notice.wording.title,
    edition: notice.edition(),
    is_replaced: notice.is_replaced(),
    excerpt: notice.wording.body.first_bytes(excerpt_bytes),
    writer: account.name_of(db, notice.writer_id),
    posted_at: notice.posted_at,
    audience: teams.audience(db, notice),
    due: notice.addressing.due,
    is_unclear: access.sees_as_unclear(db, user, id, notice),
    is_clarified: not notice.clarifications.is_empty(),
    acknowledged_at: access.own_answer(db, user, id)?.acknowledgement?.at,
    unread: news.unread(db, user, id, notice)?.kind,
  }
}

fn summarize(db: State, manager: Manager, staff: [Member]) -> Overview {
  claim if succeeds {
    every progress in result.notices { shows_its_mark(db, User.of_staff(manager), progress.card) }
  }

  var notices = List<Progress>(), outstanding_ids = Set<Text>()
  user = User.of_staff(manager)
  for card in cards(db, user, :board) {
    people = roster.for_notice(db, manager, staff, card.id)
    for entry in people.outstanding { outstanding_ids.add(entry.id) }
    edition_ids = db.edition_ids(card.id, access.managed_notice(db, manager, card.id))
    notices.push(Progress {
      card,
      acknowledged: people.acknowledged.size,
      outstanding: people.outstanding.size,
      waiting: edition_ids.sum(id => access.waiting_count(db, manager, id)),
    })
  }

  Overview { notices, people_outstanding: outstanding_ids.size }
}
