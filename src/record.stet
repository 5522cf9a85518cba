// What one person is outstanding on, and what they've acknowledged. It says nothing of their tries.
import calls
import fields
import time
import server/backend { Request }
import server/members { Member }
import ../share/urgency
import ./access
import ./account
import ./roles { Manager, Role }
import ./roster
import ./saved/notice_rows { Notice }
import ./state { database, State }

pub table Status | label: Str {
  on_the_board   | "On the board"
  archived       | "Archived"
  replaced       | "Replaced"
}

// `id` is the edition's.
pub data Line {
  key id: Text,
  title: Text,
  edition: Int,
  status: Status,
  posted_at: Moment,
  due: time.Date?,
  acknowledged_at: Moment?,
}

pub Line is fields.Fields

pub data Record { name: Text, email: Text, outstanding: List<Line>, acknowledged: List<Line> }

export query of(manager: Manager, request: Request, person_id: Text) -> Record {
  member =
    database.members().get(person_id) else fail calls.not_found("That person has been removed.")
  database.read(request, db => for_member(db, manager, member))
}

pub fn for_member(db: State, manager: Manager, member: Member) -> Record {
  Record {
    name: account.name_of(db, member.id),
    email: member.name,
    outstanding: outstanding(db, manager, member),
    acknowledged: acknowledged(db, manager, member.id),
  }
}

fn outstanding(db: State, manager: Manager, member: Member) -> List<Line> {
  // They're outstanding just where the roster of a notice on the board says so.
  claim every listed in result {
    is_awaited(db, listed.id, member) and listed.is_true_to(db, member.id)
  }

  claim every id: Text {
    if is_awaited(db, id, member) {
      any listed in result { listed.id == id }
    }
  }

  if not roster.is_current_staff(member) { return [] }
  team_id = db.team_of.get(member.id)
  var lines = List<Line>()
  for (id, notice) in access.managed_notices(db, manager) {
    if notice.is_archived or not access.is_for(notice, team_id) { continue }
    if access.acknowledged_at(db, manager, id, member.id) is none {
      lines.push(line_for(id, notice, none))
    }
  }

  lines.sorted_by(line => urgency.sort_key(line.due, line.posted_at))
}

fn acknowledged(db: State, manager: Manager, person_id: Str) -> List<Line> {
  // Each of their acknowledgements is there once, whatever has become of them or of the notice.
  claim every listed in result {
    listed.acknowledged_at is not none and listed.is_true_to(db, person_id)
  }

  claim every id: Text {
    if db.notices.row(id) is not none and db.acknowledged_at(id, person_id) is not none {
      result.count(listed => listed.id == id) == 1
    }
  }

  notices = access.managed_notices(db, manager)
  var lines = List<Line>()
  for done, (id, notice) in notices {
    invariant every listed in lines {
      listed.acknowledged_at is not none and listed.is_true_to(db, person_id)
    }

    invariant every other: Text {
      lines.count(listed => listed.id == other)
        == if db.acknowledged_at(other, person_id) is not none
            and any i in 0..done { notices[i].0 == other } {
              1
            } else {
              0
            }
    }

    at = access.acknowledged_at(db, manager, id, person_id) else continue
    lines.push(line_for(id, notice, at))
  }

  lines.sorted_by(newest_first)
}

fn newest_first(line: Line) -> Duration {
  Moment.epoch() - (line.acknowledged_at else panic("only acknowledgements go by their times"))
}

fn line_for(id: Str, notice: Notice, acknowledged_at: Moment?) -> Line {
  Line {
    id,
    title: notice.wording.title,
    edition: notice.edition(),
    status: if notice.is_replaced() {
      :replaced
    } else if notice.is_archived {
      :archived
    } else {
      :on_the_board
    },
    posted_at: notice.posted_at,
    due: notice.addressing.due,
    acknowledged_at,
  }
}

spec fn is_awaited(db: State, id: Str, member: Member) -> Bool {
  db.notices.row(id)?.is_archived == false
    and member.role < Role.manager.rank()
    and not member.disabled
    and roster.has_yet_to_acknowledge(db, id, member.id)
}

spec fn Line.is_true_to(self, db: State, person_id: Str) -> Bool {
  db.notices.row(@id) is some(saved)
    and @title == saved.wording.title
    and @edition == (saved.revision?.edition else 1)
    and @due == saved.addressing.due
    and (@status is :on_the_board) == (not saved.is_archived)
    and (@status is :replaced) == (saved.replaced_by is not none)
    and @acknowledged_at == db.acknowledged_at(@id, person_id)
}
