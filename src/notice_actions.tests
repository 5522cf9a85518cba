// Clarifying, archiving and deleting a notice, through the page.
import test_tabs { css }
import server/scenarios { becomes_true }
import ./account { joined }
import ./fixtures {
  at_closing, clarifying, every_four_hours, first_attempts, new_manager, picks, posted,
}
import ./main { play }
import ./upkeep
import ./reading

with scenarios, test_tabs

test "a manager is told why a notice is unclear, and clarifies it" {
  play(() => {
    (maya, id) = posted()
    first_attempts(id, ["ann", "bo"], every_four_hours)
    first_attempts(id, ["cy"], at_closing)
    tab = maya.open_tab("/notices/{id}")
    expect tab.has_text(css(".alert"), "1 of 3 first attempts was wrong.")
    tab.type("Say it another way", "At 8, 12 and 4.")
    tab.click("Add clarification")
    expect tab.texts(css(".clarification p")) == ["At 8, 12 and 4."]
    expect not tab.is_visible("Unclear") and tab.count(css(".alert")) == 0

    first_attempts(id, ["di"], fixtures.at_opening)
    expect becomes_true(
      5s,
      () => tab.has_text(css("main"), "Since the last clarification, 1 of 1 first"),
    )
  })
}

test "an archived notice can be read, but not answered or clarified until it's put back" {
  play(() => {
    ((maya, id), ann) = (posted(), joined("ann"))
    (office, phone) = (maya.open_tab("/notices/{id}"), ann.open_tab("/notices/{id}"))
    expect ann.send(Server.upkeep.set_archived(id, true)) fails e and e.kind is :forbidden
    office.click("Manage")
    office.click("Move to the archive")
    expect becomes_true(5s, () => not phone.is_visible("Acknowledge"))
    expect phone.is_visible("Fridge checks") and not office.is_visible("Clarify")
    expect picks(ann, id, every_four_hours) fails e and e.message.contains("archived")
    expect maya.send(clarifying(maya, id)) fails e and e.message.contains("archived")

    office.click("Manage")
    office.click("Put back on the board")
    expect picks(ann, id, every_four_hours)
  })
}

test "its writer deletes a notice that nobody has tried" {
  play(() => {
    (maya, id) = posted()
    tab = maya.open_tab("/notices/{id}")
    tab.click("Manage")
    tab.click("Delete")
    tab.click("Delete notice")
    expect tab.address() == "/"
    expect maya.send(Server.reading.open(id)) fails e and e.kind is :not_found
  })
}

test "the menu offers only what the server allows" {
  play(() => {
    (maya, id) = posted()
    other = new_manager("omar").open_tab("/notices/{id}")
    other.click("Manage")
    expect other.texts(css("[role=menuitem]")) == ["Copy to a new notice", "Move to the archive"]

    first_attempts(id, ["ann"], at_closing)
    writer = maya.open_tab("/notices/{id}")
    writer.click("Manage")
    expect writer.is_visible("Edit") and not writer.is_visible("Delete")
  })
}
