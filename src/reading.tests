// A notice's screen, as staff use it.
import test_tabs { BrowserTab, css }
import server/scenarios { becomes_true, wait }
import ./account { joined }
import ./fixtures {
  at_closing, clarifying, every_four_hours, first_attempts, for_teams, new_manager, posted,
}
import ./main { play }
import ./people { invited }
import ./posting
import ./upkeep
import ./board

with scenarios, test_tabs

fn choose(tab: BrowserTab, choice: Str) {
  tab.click(choice)
  tab.click("Acknowledge")
}

test "staff try again until they're right, and only then see the right choice" {
  play(() => {
    (_, id) = posted()
    tab = joined("ann").open_tab("/notices/{id}")
    expect tab.is_visible("Log the fridge's temperature every four hours.")
    tab.click("Acknowledge")
    expect tab.is_visible("Pick one of the choices.")

    choose(tab, "At closing")
    expect tab.texts(css(".choice.wrong")) == ["At closing"] and tab.is_disabled("At closing")
    expect tab.has_text(css(".question"), "Not that one.") and tab.count(css(".right")) == 0

    tab.click("Every four hours")
    expect not tab.has_text(css(".question"), "Not that one.")
    tab.click("Acknowledge")
    tab.reload()
    expect tab.texts(css(".choice.right")) == ["Every four hours"]
    expect tab.has_text(css(".question"), "You acknowledged this on Mar 1, 2027")
  })
}

test "a clarification appears on an open screen" {
  play(() => {
    (maya, id) = posted()
    tab = joined("ann").open_tab("/notices/{id}")
    choose(tab, "At closing")
    maya.send(clarifying(maya, id, text: "At 8, 12 and 4."))
    expect becomes_true(5s, () => tab.texts(css(".clarification p")) == ["At 8, 12 and 4."])
    expect not tab.is_visible("Unclear")
  })
}

// A card with the mark leaves out "Clarified", so that badge could give it away too.
test "only managers see the unclear mark, and a wrong pick changes nothing on a colleague's screens" {
  is_clarified = each(false, true)
  play(() => {
    (maya, (ann, ann_id), (bo, bo_id)) = (new_manager("maya"), invited("ann"), invited("bo"))
    kitchen = maya.send(Server.teams.add("Kitchen"))
    for person_id in [ann_id, bo_id] { maya.send(Server.teams.assign(person_id, kitchen)) }
    id = maya.send(Server.posting.post(for_teams("Fridge checks", [kitchen])))
    if is_clarified { maya.send(clarifying(maya, id)) }
    addresses: List<Text> = ["/", "/notices/{id}"]
    bos_screens = addresses.map(address => bo.open_tab(address).screen())

    tab = ann.open_tab("/notices/{id}")
    choose(tab, "At closing")
    expect tab.has_text(css(".question"), "Not that one.") and not shows_a_mark(tab)
    expect addresses.all(address => maya.open_tab(address).is_visible("Unclear"))
    expect addresses.map(address => bo.open_tab(address).screen()) == bos_screens

    maya.send(Server.upkeep.set_archived(id, true))
    expect maya.send(Server.board.archived())[0].is_unclear
    for person in [ann, bo] {
      expect not person.send(Server.board.archived())[0].is_unclear
      archive = person.open_tab("/archive")
      expect not shows_a_mark(archive)
      archive.click("Fridge checks")
      expect not shows_a_mark(archive)
    }
  })
}

fn shows_a_mark(tab: BrowserTab) -> Bool {
  tab.is_visible("Unclear") or tab.count(css(".warning")) > 0
}

test "a first attempt counts once, whatever the network does" {
  play(() => {
    (maya, id) = posted()
    first_attempts(id, ["bo", "cy", "di"], every_four_hours)
    tab = joined("ann").open_tab("/notices/{id}")
    tab.set_network(each(:lost_request(1), :lost_reply(1), :repeat(5s)))
    choose(tab, "At closing")
    wait(45s)
    expect tab.texts(css(".choice.wrong")) == ["At closing"]
    expect not maya.send(Server.reading.open(id)).is_unclear
  })
}
