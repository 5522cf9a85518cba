// Who has acknowledged a notice, and who is still outstanding.
import fields
import server/backend { Request }
import server/members { Member, Members }
import ./access
import ./account
import ./roles { Manager, Role }
import ./state { database, State }

pub data Entry { key id: Text, name: Text, team: Text, is_invited: Bool, acknowledged_at: Moment? }

pub Entry is fields.Fields

pub data Roster {
  outstanding: List<Entry> = [],
  acknowledged: List<Entry> = [],
  reminded_at: Moment?,
}

export query of(manager: Manager, request: Request, id: Text) -> Roster {
  staff = current_staff(database.members())
  database.read(request, db => for_notice(db, manager, staff, id))
}

// The people who are expected to answer. That includes those who haven't accepted their invitation.
pub fn current_staff(accounts: Members) -> List<Member> {
  spec everyone = accounts.list().items
  claim every member in result { everyone.has(member) }
  claim every member in everyone {
    result.has(member) == (member.role < Role.manager.rank() and not member.disabled)
  }

  accounts.list().items.filter(is_current_staff)
}

pub fn is_current_staff(member: Member) -> Bool {
  not member.disabled and not roles.is_manager(member.role)
}

// An acknowledgement stays on the roster after its person has left, or has changed team or role.
pub fn for_notice(db: State, manager: Manager, staff: [Member], id: Str) -> Roster {
  claim succeeds == (db.notices.row(id) is not none)

  // Nobody is chased who needn't be, and nobody who has yet to acknowledge is overlooked.
  claim if succeeds and db.is_valid() {
    result.outstanding.map(listed => listed.id)
      == staff.filter(member => has_yet_to_acknowledge(db, id, member.id)).map(member => member.id)
  }

  // Nobody gets the credit for another's acknowledgement, or goes without it for their own.
  claim if succeeds and db.is_valid() {
    (every listed in result.acknowledged {
      listed.acknowledged_at is some(at) and db.acknowledged_at(id, listed.id) == at
    })
      and every person_id: Text {
        db.acknowledged_at(id, person_id) is none
          or any listed in result.acknowledged { listed.id == person_id }
      }
  }

  notice = access.managed_notice(db, manager, id)
  times = access.acknowledgements(db, manager, id)
  var roster = Roster { reminded_at: notice.reminded_at }
  for person_id, at in times {
    roster.acknowledged.push(Entry { ..entry(db, person_id), acknowledged_at: at })
  }

  for member in staff {
    if not times.has(member.id) and access.is_for(notice, db.team_of.get(member.id)) {
      roster.outstanding.push(Entry { ..entry(db, member.id), is_invited: member.invited })
    }
  }

  roster
}

// Whether the notice's roster would list `member` as outstanding.
pub fn is_outstanding(db: State, id: Str, member: Member) -> Bool {
  claim result
    == (member.role < Role.manager.rank()
      and not member.disabled
      and has_yet_to_acknowledge(db, id, member.id))

  notice = db.notices.get(id) else return false
  is_current_staff(member)
    and access.is_for(notice, db.team_of.get(member.id))
    and not access.has_acknowledged(db, id, member.id)
}

pub spec fn has_yet_to_acknowledge(db: State, id: Str, person_id: Str) -> Bool {
  db.is_addressed_to(id, person_id) and db.acknowledged_at(id, person_id) is none
}

fn entry(db: State, id: Str) -> Entry {
  Entry {
    id,
    name: account.name_of(db, id),
    team: db.team_name_of(id) else "",
    is_invited: false,
    acknowledged_at: none,
  }
}
