// What a manager has changed in a notice's wording under Edit. It's kept on their device, so that
// they still have it if someone's answer fixes the wording before they save.
import editing { Draft }
import json { Json }
import storage
import ../../src/posting { Details }
import ./parts { Written }

pub data Change { label: Text, text: Text }

pub Change is Json

// By the notice's id. A sign-out erases this, along with the drafts.
live kept = storage.slot("unsaved wording", Map<Text, List<Change>>(), area: :unsent)

// This goes by what the fields show, since text that doesn't fit is as worth keeping.
pub fn changes(draft: Draft<Details>, saved: Details) -> List<Change> {
  var found = List<Change>()
  (typed, wording) = (draft.wording, saved.wording)
  fields: List<(Str, Str, Str)> = [
    ("What changed", typed.what_changed.text(), wording.what_changed else ""),
    ("Title", typed.title.text(), wording.title),
    ("What people need to do", typed.body.text(), wording.body),
    ("Question", typed.prompt.text(), wording.prompt),
  ]
  for (label, text, saved_text) in fields {
    if text != saved_text { found.push(Change { label, text }) }
  }

  for i, choice in typed.choices {
    if not wording.choices.any(it => it.id == choice.id.value() and it.text == choice.text.text()) {
      found.push(Change { label: "Choice {i + 1}", text: choice.text.text() })
    }
  }

  for choice in wording.choices {
    if not typed.choices.any(it => it.id.value() == choice.id) {
      found.push(Change { label: "Removed choice", text: choice.text })
    }
  }

  right = draft.right_choice.value()
  if right != saved.right_choice
      and typed.choices.first_where(it => it.id.value() == right) is some(choice) {
    found.push(Change { label: "Right choice", text: choice.text.text() })
  }

  found
}

pub fn keep(id: Text, latest: List<Change>) { @kept.change(all => all[id] = latest) }

// Leaves what's there, which may be from another tab.
pub fn add(id: Text, more: List<Change>) {
  @kept.change(all => {
    edit listed = all.get_or_insert(id, [])
    listed.append(more.filter(change => not listed.has(change)))
  })
}

pub fn forget(id: Text) {
  if @kept.value.has(id) { @kept.change(all => _ = all.swap_remove(id)) }
}

pub view NotSaved(id: Text) {
  live listed = @kept.value.get(id) else []

  if @listed.is_empty() { return }
  <section class="card stack not-saved">
    <hgroup>
      <h2>"Not saved"</h2>
      <p>
        "These are your changes to the wording. They stay here until you save or cancel, so that you can copy them into a revision."
      </p>
    </hgroup>
    <dl>
      for i, change in @listed key i {
        <dt>{change.label}</dt>
        <dd>
          if change.text.is_empty() {
            <em class="muted">"Left blank"</em>
          } else {
            <Written class="words" text={change.text}/>
          }
        </dd>
      }
    </dl>
    <a href="/notices/{id}/revise" target="_blank">"Revise it in a new tab"</a>
  </section>
}
