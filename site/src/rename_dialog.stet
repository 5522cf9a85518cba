// Correcting the name of a member of staff.
import editing { Draft }
import widgets/dialog
import ../../src/people { Person }
import ./layout { Field }
import ./quotes { Quotes }

pub view RenameDialog(person: Person, on.close) {
  var draft = Draft.of(person.name)

  <dialog.Dialog aria-label="Correct a name" on.close={on.close()}>
    <form
      edits={edit @draft}
      key={person.id}
      on.submit={
        await Server.people.rename(person.id, form)
        on.close()
      }
    >
      <hgroup>
        <h2>"Correct a name"</h2><p>"They sign in as " <bdi>{person.email}</bdi> "."</p>
      </hgroup>
      <Field label="Their name" value={edit @draft} required autofocus autocomplete="off"/>
      <Quotes/>
      <footer>
        <button class="primary">"Save name"</button>
        <button
          type="button"
          on.click={
            form.reset()
            on.close()
          }
        >
          "Cancel"
        </button>
      </footer>
    </form>
  </dialog.Dialog>
}
