// A notice's screen, as staff use it.
import test_tabs { BrowserTab, css }
import server/scenarios { becomes_true, wait }
import ./account { joined }
import ./fixtures { at_closing, clarifying, every_four_hours, first_attempts, posted }
import ./main { play }

with scenarios, test_tabs

fn choose(tab: BrowserTab, choice: Str) {
  tab.click(choice)
  tab.click("Acknowledge")
}

test "staff try again until they're right, and only then see the right choice" {
  play(() => {
    (_, id) = posted()
    tab = joined("ann").open_tab("/notices/{id}")
    expect tab.is_visible("Log the fridge's temperature every four hours.")
    tab.click("Acknowledge")
    expect tab.is_visible("Pick one of the choices.")

    choose(tab, "At closing")
    expect tab.texts(css(".choice.wrong")) == ["At closing"] and tab.is_disabled("At closing")
    expect tab.has_text(css(".question"), "Not that one.") and tab.count(css(".right")) == 0

    tab.click("Every four hours")
    expect not tab.has_text(css(".question"), "Not that one.")
    tab.click("Acknowledge")
    tab.reload()
    expect tab.texts(css(".choice.right")) == ["Every four hours"]
    expect tab.has_text(css(".question"), "You acknowledged this on Mar 1, 2027")
  })
}

test "a clarification appears on an open screen, in place of the unclear mark" {
  play(() => {
    (maya, id) = posted()
    tab = joined("ann").open_tab("/notices/{id}")
    choose(tab, "At closing")
    expect tab.is_visible("Unclear")
    maya.send(clarifying(maya, id, text: "At 8, 12 and 4."))
    expect becomes_true(5s, () => tab.texts(css(".clarification p")) == ["At 8, 12 and 4."])
    expect not tab.is_visible("Unclear")
  })
}

test "a first attempt counts once, whatever the network does" {
  play(() => {
    (maya, id) = posted()
    first_attempts(id, ["bo", "cy", "di"], every_four_hours)
    tab = joined("ann").open_tab("/notices/{id}")
    tab.set_network(each(:lost_request(1), :lost_reply(1), :repeat(5s)))
    choose(tab, "At closing")
    wait(45s)
    expect tab.texts(css(".choice.wrong")) == ["At closing"]
    expect not maya.send(Server.reading.open(id)).is_unclear
  })
}
