// The screens where a manager writes a notice, or edits one.
import drafts
import editing { Draft }
import router
import widgets/dialog
import widgets/toasts
import ../../src/posting { Details }
import ../../src/teams { Team }
import ./layout { Shell }
import ./notice_fields { NoticeFields }

view NewNotice() at "/new" in Shell {
  live all_teams = await Server.teams.list()

  <PostForm heading="New notice" original={none} all_teams={@all_teams}/>
}

// A question that has been tried can't be corrected, so it's posted again.
view CopyNotice(id: Text) at "/notices/{id}/copy" in Shell {
  live all_teams = await Server.teams.list()
  live original = await Server.posting.details(id)

  <PostForm heading="New notice, from a copy" original={@original} all_teams={@all_teams}/>
}

view PostForm(heading: Str, original: Details?, all_teams: List<Team>) {
  var draft = Draft<Details>.blank().preset((edit new) => prefill(edit new, original))

  <title>{heading}</title>
  <form
    class="reading"
    edits={edit @draft}
    key={1}
    on.submit={
      id = await Server.posting.post(form)
      form.reset()
      toasts.show("Your notice is on the board.", kind: :success)
      router.push("/notices/{id}")
    }
  >
    <h1>{heading}</h1>
    <drafts.Autosave name="notice"/>
    <NoticeFields details={edit @draft} all_teams={all_teams} is_fixed={false}/>
    <footer>
      <button class="primary">"Post notice"</button>
      <button
        type="button"
        on.click={
          if await dialog.confirm(
            "Discard this notice?",
            accept: "Discard it",
            is_destructive: true,
          ) {
            form.reset()
            router.push("/")
          }
        }
      >
        "Discard notice"
      </button>
    </footer>
  </form>
}

fn prefill(edit new: Draft<Details>, original: Details?) {
  if original is some(details) {
    new.set(details)
    new.addressing.due.set(none)
  } else {
    for id in 1..=3 { new.wording.choices.add().id.set(id) }
  }
}

view EditNotice(id: Text) at "/notices/{id}/edit" in Shell {
  live all_teams = await Server.teams.list()
  live saved = await Server.posting.details(id)
  live is_fixed = await Server.posting.has_been_tried(id)
  var draft = Draft.of(@saved)

  // Locking the wording has to take back what was typed in it, or the rest couldn't be saved.
  task undo_rewording {
    restart on @is_fixed

    if @is_fixed {
      @draft.wording.set(@saved.wording)
      @draft.right_choice.set(@saved.right_choice)
    }
  }

  <title>"Edit notice"</title>
  <form
    class="reading"
    edits={edit @draft}
    key={id}
    on.submit={
      await Server.posting.update(id, form)
      router.push("/notices/{id}")
    }
  >
    <h1>"Edit notice"</h1>
    if @is_fixed {
      <p class="alert primary">
        "Someone has tried the question, so the wording is fixed. You can still change who it's for, and when it's due."
      </p>
    }
    <NoticeFields details={edit @draft} all_teams={@all_teams} is_fixed={@is_fixed}/>
    <footer>
      <button class="primary">"Save"</button>
      <button
        type="button"
        on.click={
          form.reset()
          router.push("/notices/{id}")
        }
      >
        "Cancel"
      </button>
    </footer>
  </form>
}
