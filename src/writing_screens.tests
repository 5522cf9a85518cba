// Writing, editing and revising a notice, through the page.
import calls { Edit }
import test_tabs { BrowserTab, css }
import server/scenarios { becomes_true, wait }
import ./account { joined, sign_in_by_form, signed_in }
import ./fixtures { at_closing, clarifying, due_on, fridge_notice, new_manager, picks, posted }
import ./hot_holding { play_hot_holding, revises, two_hour_limit }
import ./main { play }
import ./teams
import ./posting
import ./board
import ./reading

with scenarios, test_tabs

fn fill_in(tab: BrowserTab) {
  tab.type("Title", "Bins")
  tab.type("What people need to do", "Bins go out on Tuesday.")
  tab.type("Question", "When do they go out?")
  for i, day in ["Sunday", "Monday", "Friday"] { tab.type("Choice {i + 1}", day) }
}

fn shown_id(tab: BrowserTab) -> Text {
  tab.address().strip_prefix("/notices/") else panic("no notice is open")
}

test "a manager writes a notice, and the right choice follows its row" {
  play(() => {
    maya = new_manager("maya")
    kitchen = maya.send(Server.teams.add("Kitchen"))
    tab = maya.open_tab("/new")
    fill_in(tab)
    tab.click("Add a choice")
    tab.type("Choice 4", "Tuesday")
    tab.click("Choice 4 is right")
    tab.click("Remove choice 1")
    tab.click("Kitchen")
    tab.type("Acknowledge by (optional)", "2027-03-05")
    tab.set_network(each(:ok, :lost_reply(1)))
    tab.click("Post notice")
    wait(45s)

    saved = maya.send(Server.posting.details(shown_id(tab)))
    expect saved.wording.choices.map(choice => "{choice.text}") == ["Monday", "Friday", "Tuesday"]
    expect saved.right_choice == saved.wording.choices[2].id
    expect saved.addressing.team_ids == [kitchen] and saved.addressing.due?.day == 5
    expect maya.send(Server.board.mine()).size == 1
  })
}

test "a notice with no right choice is refused, and what was typed stays" {
  play(() => {
    tab = new_manager("maya").open_tab("/new")
    fill_in(tab)
    if each(false, true) {
      tab.click("Choice 3 is right")
      tab.click("Remove choice 3")
    }

    tab.click("Post notice")
    expect tab.is_visible("Mark which choice is the right one.") and tab.value("Title") == "Bins"
  })
}

test "a half-written notice lasts through a reload, until it's discarded" {
  play(() => {
    tab = new_manager("maya").open_tab("/new")
    fill_in(tab)
    wait(5s)
    tab.reload()
    expect tab.value("Choice 3") == "Friday"
    for step in ["Discard notice", "Discard it", "New notice"] { tab.click(step) }
    expect tab.value("Title") == ""
  })
}

test "the editor saves new wording until someone tries the question, and then locks it" {
  play(() => {
    (maya, id) = posted()
    tab = maya.open_tab("/notices/{id}/edit")
    expect tab.is_checked("Choice 2 is right")
    tab.type("Title", "Fridge log")
    tab.click("Save")
    expect tab.texts(css("h1")) == ["Fridge log"]

    tab.visit("/notices/{id}/edit")
    tab.type("Title", "Too late")
    _ = picks(joined("ann"), id, at_closing)
    expect becomes_true(5s, () => tab.is_disabled("Question"))
    tab.type("Acknowledge by (optional)", "2027-03-05")
    tab.click("Save")
    expect tab.texts(css("h1")) == ["Fridge log"]
    expect maya.send(Server.posting.details(id)).addressing.due?.day == 5
  })
}

test "a corrected copy is a new notice, and leaves the first as it was" {
  play(() => {
    (maya, id) = posted()
    tab = maya.open_tab("/notices/{id}/copy")
    tab.click("Choice 3 is right")
    tab.click("Post notice")
    corrected = maya.send(Server.posting.details(shown_id(tab)))
    expect corrected.wording == fridge_notice().wording and corrected.right_choice == at_closing
    expect maya.send(Server.posting.details(id)) == fridge_notice()
  })
}

test "a notice can still be posted after a team that it had ticked is removed" {
  play(() => {
    maya = new_manager("maya")
    kitchen = maya.send(Server.teams.add("Kitchen"))
    tab = maya.open_tab("/new")
    fill_in(tab)
    for step in ["Choice 2 is right", "Kitchen"] { tab.click(step) }
    maya.send(Server.teams.remove(kitchen))
    wait(5s)
    for step in [css(".teams input"), "Post notice"] { tab.click(step) }
    expect maya.send(Server.board.mine()).map(card => card.audience) == ["Everyone"]
  })
}

test "each form saves just the teams that it shows as ticked, whichever team has gone" {
  (screen, removed) = (each("new", "copy", "edit"), each(0..3))
  play(() => {
    ((maya, id), names) = (posted(), ["Bar", "Floor", "Kitchen"])
    team_ids = names.map(name => maya.send(Server.teams.add(name)))
    tab = maya.open_tab(if screen == "new" { "/new" } else { "/notices/{id}/{screen}" })
    fill_in(tab)
    for step in ["Choice 1 is right", "Bar", "Floor"] { tab.click(step) }
    maya.send(Server.teams.remove(team_ids[removed]))
    wait(5s)

    // A tick never goes by itself, since a notice with none is for everyone.
    expect tab.count(css(".teams input:checked")) == 2
    if removed < 2 { tab.click("A team that was removed") }
    tab.click(if screen == "edit" { "Save" } else { "Post notice" })
    expect maya.send(Server.posting.details(shown_id(tab))).addressing.team_ids
      == team_ids[..2].filter(team_id => team_id != team_ids[removed])
  })
}

test "a manager who signs out leaves no right choice on the device" {
  screen = each("new", "copy", "edit", "revise")
  play(() => {
    (maya, id) = posted()
    tab = maya.open_tab(if screen == "new" { "/new" } else { "/notices/{id}/{screen}" })
    fill_in(tab)
    tab.click("Choice 1 is right")
    wait(5s)
    for step in ["Your account", "Sign out"] { tab.click(step) }

    // A test can only list what's stored for whoever is signed in.
    sign_in_by_form(tab, "maya", "a-password")
    for area in test_tabs.TabStorageArea.all { expect tab.stored_keys(area).is_empty() }
  })
}

test "its writer revises a notice, which is posted once even if the reply is lost" {
  play_hot_holding(:this_release, shop => {
    expected = two_hour_limit(shop.maya, shop.first)
    tab = shop.maya.open_tab("/notices/{shop.first}")
    for step in ["Manage", "Revise", "Choice 1 is right"] { tab.click(step) }
    tab.type("What changed", "The limit is now two hours")
    tab.set_network(each(:ok, :lost_reply(1)))
    always(
      () => not tab.is_visible("This notice has already been revised."),
      () => {
        tab.click("Post new edition")
        wait(45s)
      },
    )

    expect tab.texts(css(".paper .badge")) == ["Edition 2"]
    expect shop.maya.send(Server.posting.details(shown_id(tab))) == expected
    expect shop.maya.send(Server.board.archived()).size == 1
    tab.click("Manage")
    expect tab.texts(css("[role=menuitem]"))
      == ["Edit", "Revise", "Copy to a new notice", "Move to the archive"]
  })
}

test "the form to revise has the clarifications, but not the due date or what changed last time" {
  play(() => {
    maya = new_manager("maya")
    id = revises(maya, maya.send(Server.posting.post(due_on("Bins", "2027-03-05"))))
    maya.send(clarifying(maya, id, text: "At 8, 12 and 4."))
    tab = maya.open_tab("/notices/{id}/revise")
    expect tab.value("Title") == "Bins" and tab.is_checked("Choice 2 is right")
    expect tab.value("Acknowledge by (optional)") == "" and tab.value("What changed") == ""
    expect tab.texts(css(".clarification p")) == ["At 8, 12 and 4."]

    for text in ["", " ", "a".repeat(301)] {
      tab.type("What changed", text)
      tab.click("Post new edition")
      expect maya.send(Server.board.mine())[0].id == id
    }

    expect tab.is_visible("Say what changed, in up to 300 characters.")
  })
}

test "if the admin saves a revision first, the writer's is refused, and her text stays" {
  play_hot_holding(:this_release, shop => {
    [mayas, admins] = [shop.maya, signed_in("admin")].map(
      it => it.open_tab("/notices/{shop.first}/revise")
    ) else panic("there are two")
    mayas.type("What changed", "Maya's reason")
    mayas.type("Title", "Maya's title")
    admins.type("What changed", "The admin's reason")
    admins.click("Post new edition")
    wait(5s)
    expect mayas.is_visible("This notice has already been revised.")
    for _ in 0..2 {
      mayas.click("Post new edition")
      expect mayas.is_visible("This edition has been replaced by a later one.")
      expect mayas.value("What changed") == "Maya's reason"
        and mayas.value("Title") == "Maya's title"
    }

    expect shop.ann.send(Server.board.mine()).map(card => "{card.edition} by {card.writer}")
      == ["2 by Admin"]
    expect shop.maya.send(Server.board.archived()).size == 1
  })
}

test "after an edit or a clarification, a revision is refused until its writer has read that" {
  (is_edit, has_begun) = (each(true, false), each(true, false))
  play(() => {
    ((maya, id), admin) = (posted(), signed_in("admin"))
    tab = maya.open_tab("/notices/{id}/revise")
    if has_begun { tab.type("Title", "Mine") }
    if is_edit {
      _ = admin.send(
        Server.posting.update(id, Edit.of(fridge_notice(), fridge_notice(title: "Log")))
      )
    } else {
      admin.send(clarifying(admin, id))
    }

    wait(5s)
    if not has_begun { tab.type("Title", "Mine") }
    tab.type("What changed", "It's shorter")
    for _ in 0..2 {
      tab.click("Post new edition")
      expect tab.has_text(css("form"), "Read it before you replace it.")
        and tab.value("Title") == "Mine"
    }

    for step in ["I've read it", "Post new edition"] { tab.click(step) }
    expect tab.texts(css("h1")) == ["Mine"]
      and tab.texts(css(".what-changed p")) == ["It's shorter"]
  })
}

test "What changed can be edited until the edition is tried, and a copy leaves it out" {
  play(() => {
    (maya, first) = posted()
    id = revises(maya, first)
    tab = maya.open_tab("/notices/{id}/edit")
    tab.type("What changed", "It's shorter")
    tab.click("Save")
    expect tab.texts(css(".what-changed p")) == ["It's shorter"]
    _ = picks(joined("ann"), id, at_closing)
    tab.visit("/notices/{id}/edit")
    expect tab.is_disabled("What changed")

    tab.visit("/notices/{id}/copy")
    expect not tab.is_visible("What changed")
    tab.click("Post notice")
    copied = maya.send(Server.reading.open(shown_id(tab)))
    expect copied.edition == 1 and copied.version.wording.what_changed is none and copied.may_delete
    expect maya.send(Server.board.mine()).size == 2
  })
}
