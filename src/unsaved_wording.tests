// What a manager had typed under Edit when someone's answer fixed the wording.
import calls { Edit }
import test_tabs { BrowserTab, css }
import server/scenarios { wait }
import ./account { joined, sign_in_by_form, signed_in }
import ./fixtures { at_closing, fridge_notice, picks, posted }
import ./hot_holding { revises }
import ./main { play }
import ./posting
import ./reading
import ./teams

with scenarios, test_tabs

// Each label, and then its text.
fn not_saved(tab: BrowserTab) -> List<Text> { tab.texts(css(".not-saved :is(dt, dd)")) }

test "what was typed under Edit stays when someone answers, until it's saved or signed out of" {
  signs_out = each(false, true)
  play(() => {
    ((maya, id), ann) = (posted(), joined("ann"))
    tab = maya.open_tab("/notices/{id}/edit")
    tab.type("What people need to do", "Log it every two hours.")
    tab.type("Choice 2", "Every two hours")
    _ = picks(ann, id, at_closing)
    wait(5s)
    for _ in 0..2 {
      expect tab.has_text(css("form"), "the wording is fixed")
      expect not_saved(tab)
        == ["What people need to do", "Log it every two hours.", "Choice 2", "Every two hours"]
      expect tab.texts(css(".not-saved h2")) == ["Not saved"]
      tab.reload()
    }

    if signs_out {
      for step in ["Your account", "Sign out"] { tab.click(step) }

      // A test can only list what's stored for whoever is signed in.
      sign_in_by_form(tab, "maya", "a-password")
      for area in test_tabs.TabStorageArea.all { expect tab.stored_keys(area).is_empty() }
    } else {
      tab.type("Acknowledge by (optional)", "2027-03-05")
      tab.click("Save")
      saved = maya.send(Server.posting.details(id))
      expect saved.addressing.due?.day == 5 and saved.wording == fridge_notice().wording
      expect ann.send(Server.reading.open(id)).wrong_choices == [at_closing]
    }

    tab.visit("/notices/{id}/edit")
    expect tab.is_disabled("Title") and not tab.is_visible("Not saved")
  })
}

// ## Against a plain model

table Field    | label: Str {
  what_changed | "What changed"
  title        | "Title"
  body         | "What people need to do"
  prompt       | "Question"
}

// `too_long` doesn't fit any field but the notice's text, so the form couldn't have saved it.
type Entry = words | too_long | blank | as_it_was
type Row = Int where 0 <= it <= 3

type Step =
  | enter(Field, Entry)
  | enter_choice(Row, Entry)
  | add_choice
  | remove_choice(Row)
  | mark_right(Row)
  | set_due_date

type Steps = List<Step> where it.size <= 6

// Where Maya is when Ann answers.
type Whereabouts = on_the_form | pressing_save | on_the_board | tab_closed | in_two_tabs

// `saved` is none for a choice that she has added.
data FormChoice { saved: Text?, text: Text, is_right: Bool = false }

data Form { saved: List<Text>, texts: List<Text>, choices: List<FormChoice> }

const saved_choices: List<Text> = ["At opening", "Every four hours", "At closing"]

fn Entry.in_place_of(self, saved: Str) -> Text {
  match self {
    :words => "New words for {saved.first_bytes(9)}."
    :too_long => "x".repeat(301)
    :blank => ""
    :as_it_was => saved
  }
}

fn Form.run(edit self, tab: BrowserTab, step: Step) {
  match step {
    :enter(field, entry) => {
      @texts[Int(field)] = entry.in_place_of(@saved[Int(field)])
      tab.type(field.label, @texts[Int(field)])
    }
    :enter_choice(row, entry) => if row < @choices.size {
      @choices[row].text = entry.in_place_of(@choices[row].saved else "")
      tab.type("Choice {row + 1}", @choices[row].text)
    }
    :add_choice => if @choices.size < 6 {
      @choices.push(FormChoice { saved: none, text: "" })
      tab.click("Add a choice")
    }
    :remove_choice(row) => if row < @choices.size and @choices.size > 2 {
      _ = @choices.remove(row)
      tab.click("Remove choice {row + 1}")
    }
    :mark_right(row) => if row < @choices.size {
      for i in 0..@choices.size { @choices[i].is_right = i == row }
      tab.click("Choice {row + 1} is right")
    }
    :set_due_date => tab.type("Acknowledge by (optional)", "2027-03-05")
  }

  wait(1s)
}

// All that differs from what's saved, as `not_saved` would give it.
fn Form.changes(self) -> List<Text> {
  var found = List<Text>()
  for i, field in Field.all {
    if @texts[i] != @saved[i] { found.extend([Text(field.label), @texts[i]]) }
  }

  for i, choice in @choices {
    if choice.saved != choice.text { found.extend([Text("Choice {i + 1}"), choice.text]) }
  }

  for text in saved_choices {
    if not @choices.any(it => it.saved == text) { found.extend([Text("Removed choice"), text]) }
  }

  for choice in @choices {
    if choice.is_right and choice.saved != "Every four hours" {
      found.extend([Text("Right choice"), choice.text])
    }
  }

  found.map(text => if text.is_empty() { "Left blank" } else { text })
}

fn play_out(steps: [Step], whereabouts: Whereabouts) {
  play(() => {
    ((maya, first), ann) = (posted(), joined("ann"))
    id = revises(maya, first)
    saved = maya.send(Server.posting.details(id))
    address: Text = "/notices/{id}/edit"
    var tab = maya.open_tab(address)
    texts = Field.all.map(field => tab.value(field.label))
    choices = saved_choices.map(text => FormChoice {
      saved: text,
      text,
      is_right: text == "Every four hours",
    })

    var form = Form { saved: texts, texts, choices }
    for step in steps { form.run(tab, step) }
    expect not tab.is_visible("Not saved")

    match whereabouts {
      :pressing_save if not form.changes().is_empty() => {
        tab.set_network(:late_request(3s), optional: true)  // A form that doesn't fit isn't sent.
        tab.click("Save")
      }
      :on_the_form | :pressing_save => {}
      :on_the_board => tab.click("Board")
      :tab_closed => tab.close()
      :in_two_tabs => _ = maya.open_tab(address)
    }

    _ = picks(ann, id, at_closing)
    match whereabouts {
      :on_the_board => tab.back()
      :tab_closed => tab = maya.open_tab(address)
      else => {}
    }

    for _ in 0..2 {
      wait(5s)
      expect tab.is_disabled("Title") and not_saved(tab) == form.changes()
      expect tab.is_visible("Not saved") != form.changes().is_empty()
      tab.reload()
    }

    tab.click("Cancel")
    tab.visit(address)
    expect not tab.is_visible("Not saved") and maya.send(Server.posting.details(id)) == saved
  })
}

test "a form whose wording is fixed shows just what its writer had changed" (
  steps: Steps,
  whereabouts: Whereabouts,
) {
  set_time_limit(120s)
  play_out(steps, whereabouts)
}

test "every kind of change is shown, wherever its writer was when someone answered" {
  set_time_limit(120s)
  steps: List<Step> = each(
    [:enter(:title, :words), :enter(:body, :words), :enter(:what_changed, :words), :mark_right(0)],
    [:remove_choice(0), :add_choice, :enter_choice(2, :words), :enter(:prompt, :too_long)],
    [:enter(:title, :words), :enter(:title, :as_it_was), :set_due_date],
  )
  play_out(steps, each(Whereabouts.all))
}

test "an admin's edit isn't shown as one's own, even if it comes along with the answer" {
  (has_typed, comes_along) = (each(true, false), each(true, false))
  play(() => {
    ((maya, id), admin, ann) = (posted(), signed_in("admin"), joined("ann"))
    tab = maya.open_tab("/notices/{id}/edit")
    if has_typed { tab.type("Question", "How often?") }
    if comes_along { tab.hide() }
    _ = admin.send(Server.posting.update(id, Edit.of(fridge_notice(), fridge_notice(title: "Log"))))
    wait(5s)
    _ = picks(ann, id, at_closing)
    tab.show()
    wait(5s)
    expect tab.value("Title") == "Log" and tab.value("Question") == "When do you log it?"
    expect not_saved(tab).join(": ") == if has_typed { "Question: How often?" } else { "" }
  })
}

test "what was typed in each of two tabs is shown" {
  play(() => {
    (maya, id) = posted()
    tabs = ["One", "Two"].map(title => {
      tab = maya.open_tab("/notices/{id}/edit")
      tab.type("Title", title)
      tab
    })

    _ = picks(joined("ann"), id, at_closing)
    wait(5s)
    for tab in tabs {
      expect not_saved(tab).sorted() == ["One", "Title", "Title", "Two"]
    }
  })
}

test "an edit that was saved or canceled isn't shown as not saved once someone answers" {
  button = each("Save", "Cancel")
  play(() => {
    (maya, id) = posted()
    tab = maya.open_tab("/notices/{id}/edit")
    tab.type("Title", "Fridge log")
    tab.click(button)
    _ = picks(joined("ann"), id, at_closing)
    tab.visit("/notices/{id}/edit")
    expect tab.is_disabled("Title") and not tab.is_visible("Not saved")
  })
}

test "the teams and due date can be saved at the first press, whatever was done to the wording" {
  play(() => {
    (maya, id) = posted()
    bar = maya.send(Server.teams.add("Bar"))
    tab = maya.open_tab("/notices/{id}/edit")
    for step in ["Remove choice 2", "Add a choice", "Bar"] { tab.click(step) }
    tab.type("Title", "")
    _ = picks(joined("ann"), id, at_closing)
    wait(5s)
    if each(false, true) {
      tab.reload()
      if not tab.is_checked("Bar") { tab.click("Bar") }
    }

    tab.click("Save")
    expect maya.send(Server.posting.details(id)) == fixtures.for_teams("Fridge checks", [bar])
  })
}
