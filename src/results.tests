// What a manager reads on a notice's screen.
import test_tabs { css }
import server/scenarios { becomes_true }
import ./account { joined }
import ./fixtures {
  at_closing, at_opening, clarifying, every_four_hours, first_attempts, for_teams, picks, posted,
}
import ./main { play }
import ./people { invited }
import ./teams
import ./posting

with scenarios, test_tabs

test "the results count first attempts only, and name the wrong choice that drew the most" {
  play(() => {
    ((maya, id), ann, bo) = (posted(), joined("ann"), joined("bo"))
    for choice in [at_closing, at_opening, every_four_hours] {
      _ = (picks(ann, id, choice), picks(bo, id, choice))
    }

    first_attempts(id, ["cy"], at_opening)
    first_attempts(id, ["di", "ed", "flo"], every_four_hours)

    tab = maya.open_tab("/notices/{id}")
    expect tab.texts(css(".results li strong")) == ["1", "3", "2"]
    expect tab.texts(css(".verdict"))
      == ["3 of 6 first attempts were wrong. The wrong choice that drew the most was “At closing”."]
    expect tab.has_text(css(".results .right"), "Every four hours")
    expect tab.attribute(css(".right .fill"), "style") is some(style) and style.contains("50%")
    expect tab.attribute(css(".misleading .fill"), "style") is some(style) and style.contains("33%")
  })
}

test "the results follow the answers, through a tie and a clarification" {
  play(() => {
    (maya, id) = posted()
    tab = maya.open_tab("/notices/{id}")
    expect tab.is_visible("Nobody has tried the question yet.")
    first_attempts(id, ["ann"], every_four_hours)
    expect becomes_true(5s, () => tab.is_visible("Every first attempt so far was right."))

    first_attempts(id, ["bo"], at_closing)
    maya.send(clarifying(maya, id))
    first_attempts(id, ["cy", "di", "ed"], every_four_hours)
    first_attempts(id, ["flo"], at_opening)
    expect becomes_true(5s, () => tab.texts(css(".results dd")) == ["1 of 2 wrong", "1 of 4 wrong"])
    expect tab.has_text(css(".verdict"), "tied for the most were “At opening” and “At closing”.")
  })
}

test "someone is outstanding if the notice is for them, until they're right or they leave" {
  play(() => {
    (maya, _) = posted()
    kitchen = maya.send(Server.teams.add("Kitchen"))
    cooks = ["ann", "bo", "cy", "di"].map(name => invited(name))
    for cook in cooks { maya.send(Server.teams.assign(cook.1, kitchen)) }
    _ = joined("ed")
    id = maya.send(Server.posting.post(for_teams("Knives", [kitchen])))
    _ = (picks(cooks[0].0, id, every_four_hours), picks(cooks[1].0, id, at_closing))
    for leaver in [0, 3] { maya.send(Server.people.set_disabled(cooks[leaver].1, true)) }

    tab = maya.open_tab("/notices/{id}")
    expect tab.is_visible("Outstanding (2)") and tab.texts(css(".roster .name")) == ["bo", "cy"]
    tab.click("Acknowledged (1)")
    expect tab.texts(css(".roster .name")) == ["ann"]
      and tab.has_text(css(".roster"), "Mar 1, 2027")
  })
}
