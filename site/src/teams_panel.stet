// Adding, renaming and removing teams.
import editing { Draft }
import ../../src/people { Person }
import ../../src/teams { Team }
import ./quotes { Quotes }

pub view TeamsPanel(all_teams: List<Team>, everyone: List<Person>) {
  <div class="card stack teams">
    <hgroup><h2>"Teams"</h2><p>"A notice can go to everyone, or just to some teams."</p></hgroup>
    <ul class="list">
      for team in all_teams {
        <TeamRow team={team} size={everyone.count(person => person.team_id == team.id)}/>
      }
    </ul>
    <form
      class="row"
      on.submit={
        _ = await Server.teams.add(form)
        form.reset()
      }
    >
      <div>
        <input name="name" aria-label="New team" placeholder="New team" dir="auto" required/>
      </div>
      <button>"Add team"</button>
    </form>
  </div>
}

view TeamRow(team: Team, size: Int) {
  var is_renaming = false

  <li tabindex="-1">
    if @is_renaming {
      <RenameForm team={team} on.close={@is_renaming = false}/>
    } else {
      <div><bdi>{team.name}</bdi><small>{size.with_noun("person", "people")}</small></div>
      if size == 0 {
        <button
          class="ghost small"
          aria-label="Remove {team.name}"
          on.click={await Server.teams.remove(team.id)}
        >
          "Remove"
        </button>
      }
      <button class="ghost small" aria-label="Rename {team.name}" on.click={@is_renaming = true}>
        "Rename"
      </button>
    }
  </li>
}

view RenameForm(team: Team, on.close) {
  var draft = Draft.of(team.name)

  <form
    class="row"
    edits={edit @draft}
    key={team.id}
    on.submit={
      await Server.teams.rename(team.id, form)
      on.close()
    }
  >
    <div><input aria-label="Team name" dir="auto" value={edit @draft} required autofocus/></div>
    <button>"Save"</button>
    <button type="button" class="ghost" on.click={on.close()}>"Cancel"</button>
    <Quotes/>
  </form>
}
