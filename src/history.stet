// All the editions of a notice, which show a manager whether a rewrite helped.
import ./access
import ./account
import ./roles { Manager }
import ./state { State }

// `wrong` is of the first attempts, and `waiting` counts the comments that have no reply.
pub data Edition {
  key id: Text,
  number: Int,
  posted_at: Moment,
  writer: Text,
  what_changed: Text?,
  acknowledged: Int,
  first_attempts: Int,
  wrong: Int,
  waiting: Int,
}

// The history is the same from any edition, oldest first.
export query of(manager: Manager, db: State, id: Text) -> List<Edition> {
  db.edition_ids(id, access.managed_notice(db, manager, id))
    .map(edition_id => describe(db, manager, edition_id))
}

fn describe(db: State, manager: Manager, id: Str) -> Edition {
  notice = access.managed_notice(db, manager, id)
  tallies = db.tallies.all().under(id).values()
  Edition {
    id,
    number: notice.edition(),
    posted_at: notice.posted_at,
    writer: account.name_of(db, notice.writer_id),
    what_changed: notice.wording.what_changed,
    acknowledged: access.acknowledgements(db, manager, id).size,
    first_attempts: tallies.sum(tally => tally.first_attempts),
    wrong: tallies.sum(tally => tally.wrong),
    waiting: access.waiting_count(db, manager, id),
  }
}
