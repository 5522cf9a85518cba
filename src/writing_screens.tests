// Writing and editing a notice, through the page.
import test_tabs { BrowserTab, css }
import server/scenarios { becomes_true, wait }
import ./account { joined, sign_in_by_form }
import ./fixtures { at_closing, fridge_notice, new_manager, picks, posted }
import ./main { play }
import ./teams
import ./posting
import ./board

with scenarios, test_tabs

fn fill_in(tab: BrowserTab) {
  tab.type("Title", "Bins")
  tab.type("What people need to do", "Bins go out on Tuesday.")
  tab.type("Question", "When do they go out?")
  for i, day in ["Sunday", "Monday", "Friday"] { tab.type("Choice {i + 1}", day) }
}

fn shown_id(tab: BrowserTab) -> Text {
  tab.address().strip_prefix("/notices/") else panic("no notice is open")
}

test "a manager writes a notice, and the right choice follows its row" {
  play(() => {
    maya = new_manager("maya")
    kitchen = maya.send(Server.teams.add("Kitchen"))
    tab = maya.open_tab("/new")
    fill_in(tab)
    tab.click("Add a choice")
    tab.type("Choice 4", "Tuesday")
    tab.click("Choice 4 is right")
    tab.click("Remove choice 1")
    tab.click("Kitchen")
    tab.type("Acknowledge by (optional)", "2027-03-05")
    tab.set_network(each(:ok, :lost_reply(1)))
    tab.click("Post notice")
    wait(45s)

    saved = maya.send(Server.posting.details(shown_id(tab)))
    expect saved.wording.choices.map(choice => "{choice.text}") == ["Monday", "Friday", "Tuesday"]
    expect saved.right_choice == saved.wording.choices[2].id
    expect saved.addressing.team_ids == [kitchen] and saved.addressing.due?.day == 5
    expect maya.send(Server.board.mine()).size == 1
  })
}

test "a notice with no right choice is refused, and what was typed stays" {
  play(() => {
    tab = new_manager("maya").open_tab("/new")
    fill_in(tab)
    if each(false, true) {
      tab.click("Choice 3 is right")
      tab.click("Remove choice 3")
    }

    tab.click("Post notice")
    expect tab.is_visible("Mark which choice is the right one.") and tab.value("Title") == "Bins"
  })
}

test "a half-written notice lasts through a reload, until it's discarded" {
  play(() => {
    tab = new_manager("maya").open_tab("/new")
    fill_in(tab)
    wait(5s)
    tab.reload()
    expect tab.value("Choice 3") == "Friday"
    for step in ["Discard notice", "Discard it", "New notice"] { tab.click(step) }
    expect tab.value("Title") == ""
  })
}

test "the editor saves new wording until someone tries the question, and then locks it" {
  play(() => {
    (maya, id) = posted()
    tab = maya.open_tab("/notices/{id}/edit")
    expect tab.is_checked("Choice 2 is right")
    tab.type("Title", "Fridge log")
    tab.click("Save")
    expect tab.texts(css("h1")) == ["Fridge log"]

    tab.visit("/notices/{id}/edit")
    tab.type("Title", "Too late")
    _ = picks(joined("ann"), id, at_closing)
    expect becomes_true(5s, () => tab.is_disabled("Question"))
    tab.type("Acknowledge by (optional)", "2027-03-05")
    tab.click("Save")
    expect tab.texts(css("h1")) == ["Fridge log"]
    expect maya.send(Server.posting.details(id)).addressing.due?.day == 5
  })
}

test "a corrected copy is a new notice, and leaves the first as it was" {
  play(() => {
    (maya, id) = posted()
    tab = maya.open_tab("/notices/{id}/copy")
    tab.click("Choice 3 is right")
    tab.click("Post notice")
    corrected = maya.send(Server.posting.details(shown_id(tab)))
    expect corrected.wording == fridge_notice().wording and corrected.right_choice == at_closing
    expect maya.send(Server.posting.details(id)) == fridge_notice()
  })
}

test "a notice can still be posted after a team that it had ticked is removed" {
  play(() => {
    maya = new_manager("maya")
    kitchen = maya.send(Server.teams.add("Kitchen"))
    tab = maya.open_tab("/new")
    fill_in(tab)
    for step in ["Choice 2 is right", "Kitchen"] { tab.click(step) }
    maya.send(Server.teams.remove(kitchen))
    wait(5s)
    for step in [css(".teams input"), "Post notice"] { tab.click(step) }
    expect maya.send(Server.board.mine()).map(card => card.audience) == ["Everyone"]
  })
}

test "each form saves just the teams that it shows as ticked, whichever team has gone" {
  (screen, removed) = (each("new", "copy", "edit"), each(0..3))
  play(() => {
    ((maya, id), names) = (posted(), ["Bar", "Floor", "Kitchen"])
    team_ids = names.map(name => maya.send(Server.teams.add(name)))
    tab = maya.open_tab(if screen == "new" { "/new" } else { "/notices/{id}/{screen}" })
    fill_in(tab)
    for step in ["Choice 1 is right", "Bar", "Floor"] { tab.click(step) }
    maya.send(Server.teams.remove(team_ids[removed]))
    wait(5s)

    // A tick never goes by itself, since a notice with none is for everyone.
    expect tab.count(css(".teams input:checked")) == 2
    if removed < 2 { tab.click("A team that was removed") }
    tab.click(if screen == "edit" { "Save" } else { "Post notice" })
    expect maya.send(Server.posting.details(shown_id(tab))).addressing.team_ids
      == team_ids[..2].filter(team_id => team_id != team_ids[removed])
  })
}

test "a manager who signs out leaves no right choice on the device" {
  screen = each("new", "copy", "edit")
  play(() => {
    (maya, id) = posted()
    tab = maya.open_tab(if screen == "new" { "/new" } else { "/notices/{id}/{screen}" })
    fill_in(tab)
    tab.click("Choice 1 is right")
    wait(5s)
    for step in ["Your account", "Sign out"] { tab.click(step) }

    // A test can only list what's stored for whoever is signed in.
    sign_in_by_form(tab, "maya", "a-password")
    for area in test_tabs.TabStorageArea.all { expect tab.stored_keys(area).is_empty() }
  })
}
