// The managers' list of accounts. For staff the query is refused, and they get the error page.
import avatar { Avatar }
import icons { Icon }
import extra/data_table
import widgets/dialog
import widgets/menus
import widgets/toasts
import ../../share/direction { isolated }
import ../../src/account
import ../../src/people { Person }
import ../../src/roles { Role }
import ../../src/teams { Team }
import ./invite_dialog { InviteDialog, TeamOptions }
import ./layout { Shell }
import ./rename_dialog { RenameDialog }
import ./teams_panel { TeamsPanel }

view PeopleScreen() at "/people" in Shell {
  live everyone = await Server.people.list()
  live all_teams = await Server.teams.list()
  live me = await Server.account.me()
  var is_inviting = false

  <title>"People"</title>
  <header>
    <h1>"People"</h1>
    <button class="primary" on.click={@is_inviting = true}>
      <Icon name={icons.user_plus}/>"Invite someone"
    </button>
  </header>
  <PeopleTable everyone={@everyone} all_teams={@all_teams} is_admin={@me.is_admin}/>
  <TeamsPanel all_teams={@all_teams} everyone={@everyone}/>
  if @is_inviting {
    <InviteDialog all_teams={@all_teams} is_admin={@me.is_admin} on.close={@is_inviting = false}/>
  }
}

view PeopleTable(everyone: List<Person>, all_teams: List<Team>, is_admin: Bool) {
  var renaming_id: Text? = none
  live columns = [
    data_table.column("name", "Name", also_shows: ["email"]),
    data_table.column("role", "Role"),
    data_table.column("team", "Team"),
    data_table.actions_column("Actions"),
  ]
  live table = data_table.table(everyone, person => person.id, @columns, default_sort: "name")

  <div class="card stack">
    <data_table.Search table={@table} dir="auto"/>
    <data_table.Table table={@table} label="People">
      view cell(person, field) {
        match field {
          "name" => <NameCell person={person}/>
          "role" => "{person.role.title}"
          "team" => <TeamSelect person={person} all_teams={all_teams}/>
          else => if person.may_change {
            <PersonMenu person={person} is_admin={is_admin} on.rename={@renaming_id = person.id}/>
          }
        }
      }
    </data_table.Table>
    <data_table.Footer table={@table}/>
  </div>

  // This isn't in the person's row, since a new name can take that off the page.
  if everyone.first_where(person => person.id == @renaming_id) is some(person) {
    <RenameDialog person={person} key={person.id} on.close={@renaming_id = none}/>
  }
}

view NameCell(person: Person) {
  <span class="person">
    <Avatar name={person.name}/>
    <span>
      <a class="typed" href="/people/{person.id}">{person.name}</a>
      <small class="muted"><bdi>{person.email}</bdi></small>
    </span>
    if person.is_disabled {
      <span class="badge danger">"Disabled"</span>
    } else if person.is_invited {
      <span class="badge">"Invited"</span>
    }
  </span>
}

view TeamSelect(person: Person, all_teams: List<Team>) {
  live saving = Server.teams.assign.pending_for(person.id)
  live team_id = if @saving is some(call) { call.team_id } else { person.team_id }

  <select
    class="typed"
    aria-label="{person.name}'s team"
    value={@team_id}
    on.change={Server.teams.assign(person.id, value)}
  >
    <TeamOptions all_teams={all_teams}/>
  </select>
}

view PersonMenu(person: Person, is_admin: Bool, on.rename) {
  fn give_role(role: Role) {
    if await dialog.confirm(
      "Change {isolated(person.name)}'s role to {role.name}?",
      detail: role.summary,
      accept: "Change role",
    ) {
      await Server.people.set_role(person.id, role)
    }
  }

  fn invite_again() {
    await Server.people.invite_again(person.id)
    toasts.show("A new link is on its way to {isolated(person.email)}.")
  }

  <menus.Menu class="ghost icon small" aria-label="Manage {person.name}">
    view label() { <Icon name={icons.ellipsis}/> }
    if person.may_rename {
      <menus.MenuItem on.click={on.rename()}>"Rename"</menus.MenuItem>
    }
    for role in Role.all if is_admin and role != person.role {
      <menus.MenuItem on.click={await give_role(role)}>"Make {role.name}"</menus.MenuItem>
    }
    if person.is_invited {
      <menus.MenuItem on.click={await invite_again()}>"Invite again"</menus.MenuItem>
      <menus.MenuItem on.click={Server.people.withdraw(person.id)}>
        "Withdraw invitation"
      </menus.MenuItem>
    }
    <menus.MenuItem on.click={Server.people.set_disabled(person.id, not person.is_disabled)}>
      if person.is_disabled { "Enable" } else { "Disable" }
    </menus.MenuItem>
  </menus.Menu>
}
