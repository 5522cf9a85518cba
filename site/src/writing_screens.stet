// The screens where a manager writes a notice, or edits or revises one.
import calls
import drafts
import editing { Draft }
import json
import router
import widgets/dialog
import widgets/toasts
import ../../share/refusals { read_it_first }
import ../../src/posting { Details, Original }
import ../../src/reading
import ../../src/teams { Team }
import ./layout { Shell }
import ./notice_fields { NoticeFields }
import ./notice_screen { ClarificationNote }
import ./quotes { Quotes }
import ./unsaved_wording { NotSaved }

view NewNotice() at "/new" in Shell {
  live all_teams = await Server.teams.list()

  <PostForm heading="New notice" original={none} all_teams={@all_teams}/>
}

// A copy is a first edition, which has nothing to do with the notice that it came from.
view CopyNotice(id: Text) at "/notices/{id}/copy" in Shell {
  live all_teams = await Server.teams.list()
  live original = await Server.posting.details(id)

  <PostForm heading="New notice, from a copy" original={@original} all_teams={@all_teams}/>
}

view PostForm(heading: Str, original: Details?, all_teams: List<Team>) {
  var draft = Draft<Details>.blank().preset((edit new) => prefill(edit new, original))

  <title>{heading}</title>
  <form
    class="reading"
    edits={edit @draft}
    key={1}
    on.submit={
      id = await Server.posting.post(form)
      form.reset()
      toasts.show("Your notice is on the board.", kind: :success)
      router.push("/notices/{id}")
    }
  >
    <h1>{heading}</h1>
    <drafts.Autosave name="notice"/>
    <NoticeFields details={edit @draft} all_teams={all_teams} is_fixed={false} is_revision={false}/>
    <footer>
      <button class="primary">"Post notice"</button>
      <button
        type="button"
        on.click={
          if await dialog.confirm(
            "Discard this notice?",
            accept: "Discard it",
            is_destructive: true,
          ) {
            form.reset()
            router.push("/")
          }
        }
      >
        "Discard notice"
      </button>
    </footer>
  </form>
}

fn prefill(edit new: Draft<Details>, original: Details?) {
  if original is some(details) {
    new.set(details)
    new.addressing.due.set(none)
    new.wording.what_changed.set(none)
  } else {
    for id in 1..=3 { new.wording.choices.add().id.set(id) }
  }
}

view EditNotice(id: Text) at "/notices/{id}/edit" in Shell {
  live all_teams = await Server.teams.list()
  live saved = await Server.posting.details(id)
  live is_fixed = await Server.posting.has_been_tried(id)
  var draft = Draft.of(@saved)

  live changes = unsaved_wording.changes(@draft, @saved)

  // A form that has only been opened leaves what an earlier visit kept.
  var has_reworded = false

  // Changes are kept as they're made, since the answer may come while this screen is closed.
  task keep_rewording {
    restart on @changes, @is_fixed

    // Until the draft has taken in someone else's edit, the old wording looks like a change.
    await next_draw()
    if not @changes.is_empty() { @has_reworded = true }
    if not @is_fixed {
      if @has_reworded { unsaved_wording.keep(id, @changes) }
      return
    }

    // Locking the wording has to take back what was typed in it, or the rest couldn't be saved.
    if not @changes.is_empty() { unsaved_wording.add(id, @changes) }
    @draft.wording.set(@saved.wording)
    @draft.right_choice.set(@saved.right_choice)
  }

  fn leave() {
    @has_reworded = false
    unsaved_wording.forget(id)
    router.push("/notices/{id}")
  }

  <title>"Edit notice"</title>
  <form
    class="reading"
    edits={edit @draft}
    key={id}
    on.submit={
      await Server.posting.update(id, form)
      leave()
    }
  >
    <h1>"Edit notice"</h1>
    if @is_fixed {
      <p class="alert primary">
        "Someone has tried the question, so the wording is fixed. You can still change who it's for, and when it's due."
      </p>
      <NotSaved id={id}/>
    }
    <NoticeFields
      details={edit @draft}
      all_teams={@all_teams}
      is_fixed={@is_fixed}
      is_revision={@saved.wording.what_changed is not none}
    />
    <Quotes/>
    <footer>
      <button class="primary">"Save"</button>
      <button
        type="button"
        on.click={
          form.reset()
          leave()
        }
      >
        "Cancel"
      </button>
    </footer>
  </form>
}

view ReviseNotice(id: Text) at "/notices/{id}/revise" in Shell {
  live all_teams = await Server.teams.list()
  live saved = await Server.posting.details(id)
  live notice = await Server.reading.open(id)
  live current = Original { details: @saved, round: @notice.version.round }

  // A new draft begins on this and keeps it, so one that's picked up later brings its own.
  // `calls.deciding_on` would let a second press through, though this form doesn't show an edit.
  var begins_on = @current
  var draft = Draft<Details>.blank().preset((edit new) => {
    prefill(edit new, @saved)
    new.last_read.set(json.encode(@begins_on))
  })

  // This is none in a draft that an earlier release kept.
  live last_read = json.try_decode<Original>(@draft.last_read.text())

  // The drafts that Autosave offers to discard. It doesn't say when one is, so this sees it go.
  live earlier_ids =
    drafts.all.filter(it => it.has_form and it.status is not :editing).map(it => it.id)

  task begin_afresh_after_discard {
    loop {
      before = @earlier_ids
      await until @earlier_ids != before
      if before.any(gone => not drafts.all.any(it => it.id == gone)) { @begins_on = @current }
    }
  }

  // Until they've typed, the draft follows `begins_on`, so this alone leaves no draft behind.
  fn mark_as_read() {
    @begins_on = @current
    await next_draw()
    @draft.last_read.set(json.encode(@begins_on))
  }

  // Their own revision replaces the notice too, a moment before this screen goes.
  var is_posted = false
  live is_leaving = @is_posted or Server.posting.revise.pending_for(id) is not none

  <title>"Revise notice"</title>
  <form
    class="reading"
    edits={edit @draft}
    key={id}
    on.submit={
      original = @last_read else fail calls.invalid(read_it_first)

      // allow(unchecked-edit): `last_read` doesn't follow a refresh.
      next_id = await Server.posting.revise(id, calls.Seen.of(original), form)
      @is_posted = true
      form.reset()
      toasts.show("The new edition is on the board.", kind: :success)
      router.push("/notices/{next_id}")
    }
  >
    <hgroup>
      <h1>"Revise notice"</h1>
      <p>
        "This replaces edition {@notice.edition}. Everyone it's for will have to acknowledge the new one."
      </p>
    </hgroup>
    <drafts.Autosave name="revision"/>
    if not @notice.clarifications.is_empty() {
      <p class="muted">
        "Its clarifications aren't carried over, so work in any that still apply."
      </p>
    }
    for i, added in @notice.clarifications key i { <ClarificationNote added={added}/> }
    <NoticeFields details={edit @draft} all_teams={@all_teams} is_fixed={false} is_revision={true}/>
    if @notice.latest_id is some(latest_id) {
      if not @is_leaving {
        <div class="alert primary">
          <div>
            <strong>"This notice has already been revised."</strong>
            <p>
              <a href="/notices/{latest_id}" target="_blank">
                "Read the latest edition in a new tab"
              </a>
            </p>
          </div>
        </div>
      }
    } else if @current != @last_read {
      <div class="alert primary">
        <div class="stack">
          <strong>"This notice has been edited or clarified since you began."</strong>
          <div class="row">
            <a href="/notices/{id}" target="_blank">"Read it in a new tab"</a>
            <button type="button" on.click={await mark_as_read()}>"I've read it"</button>
          </div>
        </div>
      </div>
    }
    <footer>
      <button class="primary">"Post new edition"</button>
      <button
        type="button"
        on.click={
          form.reset()
          router.push("/notices/{id}")
        }
      >
        "Cancel"
      </button>
    </footer>
  </form>
}
