// The scene that the tests of an edition's differences start from.
import test_tabs { css }
import server/scenarios { TestClient }
import ./account { signed_in }
import ./board
import ./fixtures { every_four_hours, for_teams, new_manager, picks }
import ./history
import ./hot_holding { SavedBy, revising }
import ./main { play }
import ./people { invited }
import ./posting
import ./roster
import ./saved/notice_rows { Body, Title }
import ./teams
import ./upgrade { play_on_packed }

// Maya is a manager, and the others are in Kitchen. `ids` are the editions', oldest first.
pub data Kitchen {
  maya: TestClient,
  ann: TestClient,
  bo: TestClient,
  cy: TestClient,
  ids: List<Text>,
}

// Maya posts edition 1, which only Ann acknowledges, and then edition 2.
pub fn two_editions() -> Kitchen {
  maya = new_manager("Maya")
  team_id = maya.send(Server.teams.add("Kitchen"))
  [ann, bo, cy] = ["Ann", "Bo", "Cy"].map(name => {
    (person, id) = invited(name)
    maya.send(Server.teams.assign(id, team_id))
    person
  }) else panic("there are three")

  var typed = for_teams("Closing up", [team_id])
  typed.wording.body = "Wipe the counters.\nEmpty the fryer.\nLock the back door."
  first = maya.send(Server.posting.post(typed))
  expect picks(ann, first, every_four_hours)
  second = rewrites(
    maya,
    first,
    "Closing up",
    "Lock the back door.\nWipe the counters.\nDrain and cover the fryer.",
  )
  Kitchen { maya, ann, bo, cy, ids: [first, second] }
}

// Only Bo acknowledges edition 2, and Maya posts edition 3.
pub fn three_editions() -> Kitchen {
  var kitchen = two_editions()
  expect picks(kitchen.bo, kitchen.ids[1], every_four_hours)
  third = rewrites(
    kitchen.maya,
    kitchen.ids[1],
    "Closing the kitchen",
    "Lock the back door.\nWipe the counters.\nEmpty the fryer.\nLog the fridge temperature.",
  )
  kitchen.ids.push(third)
  kitchen
}

// Returns the id of the next edition, which has this title and text.
pub fn rewrites(manager: TestClient, id: Str, title: Title, body: Body) -> Text {
  var typed = manager.send(Server.posting.details(id))
  (typed.wording.title, typed.wording.body) = (title, body)
  typed.wording.what_changed = "Some of the steps are different."
  manager.send(revising(manager, id, typed))
}

// The last release that couldn't compare editions saved this after `three_editions()`.
const old_data = embed "old_closing_up/"

pub fn play_closing_up(saved_by: SavedBy, scene: fn(Kitchen)) {
  if saved_by is :this_release { return play(() => scene(three_editions())) }

  play_on_packed(old_data, () => {
    [maya, ann, bo, cy] =
      ["Maya", "Ann", "Bo", "Cy"].map(name => signed_in(name)) else panic("there are four")
    editions = maya.send(Server.history.of(maya.send(Server.board.mine())[0].id))
    scene(Kitchen { maya, ann, bo, cy, ids: editions.map(it => it.id) })
  })
}

test "the three editions are the same, whichever release saved them" with scenarios, test_tabs {
  play_closing_up(each(SavedBy.all), kitchen => {
    tabs = kitchen.ids.map(id => kitchen.maya.open_tab("/notices/{id}"))
    expect tabs.flat_map(tab => tab.texts(css("h1")))
      == ["Closing up", "Closing up", "Closing the kitchen"]
    acknowledged = kitchen.ids.map(id => kitchen.maya.send(Server.roster.of(id)).acknowledged)
    expect acknowledged.map(people => people.map(it => it.name).join(", ")) == ["Ann", "Bo", ""]
  })
}
