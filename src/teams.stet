// The teams that a notice can be addressed to. Each person is in one at most.
import calls { Edit }
import unicode
import server/backend { Tx }
import ../share/direction { isolated }
import ./roles { Manager }
import ./saved/notice_rows { Notice }
import ./state { State, TeamName }

pub data Team { key id: Text, name: TeamName }

export query list(_: Manager, db: State) -> List<Team> {
  db.teams.all()
    .to_list()
    .map(((id, name)) => Team { id, name })
    .sorted_by(team => unicode.lower(team.name))
}

// Returns the new team's id.
export mutation add(_: Manager, edit db: State, edit tx: Tx, name: TeamName) -> Text {
  id = tx.new_id()
  check_name_is_free(db, id, name)
  db.teams.insert(id, name)
  id
}

export mutation rename(_: Manager, edit db: State, id: Text, change: Edit<TeamName>) -> TeamName {
  name = change.over(name_of(db, id))
  check_name_is_free(db, id, name)
  db.teams.put(id, name)
  name
}

export mutation remove(_: Manager, edit db: State, id: Text) {
  if db.team_of.all().values().has(id) {
    fail calls.invalid("Move this team's people out of it first.")
  }

  if db.notices.all().values().any(notice => notice.addressing.team_ids.has(id)) {
    fail calls.invalid("A notice is addressed to this team, so it can only be renamed.")
  }

  db.teams.remove(id)
}

export mutation assign(_: Manager, edit db: State, id: Text, team_id: Text?) {
  if not db.names.has(id) { fail calls.not_found("That person has been removed.") }
  place(edit db, id, team_id)
}

// Puts someone in a team, or with none, takes them out of theirs.
pub fn place(edit db: State, person_id: Str, team_id: Text?) {
  id = team_id else return db.team_of.remove(person_id)
  _ = name_of(db, id)
  db.team_of.put(person_id, id)
}

pub fn name_of(db: State, id: Str) -> TeamName {
  db.teams.get(id) else fail calls.invalid("That team has been removed.")
}

// Whom a notice is for, in words.
pub fn audience(db: State, notice: Notice) -> Text {
  names = notice.teams().filter_map(id => db.teams.get(id))
  if names.is_empty() { "Everyone" } else { names.sorted().map(name => isolated(name)).join(", ") }
}

fn check_name_is_free(db: State, id: Str, name: Str) {
  for row in db.teams.all() {
    if row.key() != id and unicode.name_key(row.value()) == unicode.name_key(name) {
      fail calls.invalid("There's already a team with that name.")
    }
  }
}
