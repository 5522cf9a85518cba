// Inviting someone to the board.
import widgets/dialog
import widgets/toasts
import ../../src/people
import ../../src/roles { Role }
import ../../src/teams { Team }
import ./layout { Field }

pub view InviteDialog(all_teams: List<Team>, is_admin: Bool, on.close) {
  <dialog.Dialog aria-label="Invitation" on.close={on.close()}>
    <form
      on.submit={
        await Server.people.invite(form)
        form.reset()
        toasts.show("Their invitation is on its way.", kind: :success)
        on.close()
      }
    >
      <hgroup>
        <h2>"Invite someone"</h2><p>"They'll get an email with a link to choose a password."</p>
      </hgroup>
      <Field label="Their name" name="name" required autocomplete="off"/>
      <Field label="Their email" name="email" type="email" required autocomplete="off"/>
      <label>
        "Their team"
        <select class="typed" name="team_id"><TeamOptions all_teams={all_teams}/></select>
      </label>
      <label>
        "Their role"
        <select name="role">
          for role in Role.all if is_admin or role is :staff {
            <option value={role}>{role.title}</option>
          }
        </select>
      </label>
      <footer>
        <button class="primary">"Invite"</button>
        <button type="button" on.click={on.close()}>"Cancel"</button>
      </footer>
    </form>
  </dialog.Dialog>
}

pub view TeamOptions(all_teams: List<Team>) {
  <option value="">"No team"</option>
  for team in all_teams { <option value={team.id} dir="auto">{team.name}</option> }
}
