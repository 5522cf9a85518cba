// The scene that the tests of editions and records start from.
import calls { ExportCall, Seen }
import test_tabs { css }
import server/scenarios { TestClient, wait }
import ./account { signed_in }
import ./board
import ./discussion { asks }
import ./fixtures { new_manager, picks }
import ./main { play }
import ./people { invited }
import ./posting { Details, Original }
import ./reading
import ./saved/notice_rows { Addressing, Choice, Wording }
import ./teams
import ./upgrade { play_on_packed }

// The ids of the choices.
pub const two_hours = 2
pub const four_hours = 4
pub const six_hours = 6

// Maya and Noor are managers. Ann, Bo and Cy are in Kitchen, and Di is in Counter. `first` is the
// id of edition 1.
pub data Shop {
  maya: TestClient,
  noor: TestClient,
  ann: TestClient,
  bo: TestClient,
  cy: TestClient,
  di: TestClient,
  first: Text,
}

// Maya posts "Hot holding" for Kitchen. Ann is right. Bo is wrong and then right, and asks a
// question. Cy is wrong, and stops.
pub fn hot_holding() -> Shop {
  (maya, noor) = (new_manager("Maya"), new_manager("Noor"))
  [kitchen, counter] = ["Kitchen", "Counter"].map(name => maya.send(Server.teams.add(name)))
    else panic("there are two")
  [ann, bo, cy, di] = ["Ann", "Bo", "Cy", "Di"].map(name => {
    (person, id) = invited(name)
    maya.send(Server.teams.assign(id, if name == "Di" { counter } else { kitchen }))
    person
  }) else panic("there are four")

  wording = Wording {
    title: "Hot holding",
    body: "Throw hot food away once it has been held for the limit.",
    prompt: "How long can hot food be held?",
    choices: [two_hours, four_hours, six_hours].map(id => Choice { id, text: "{id} hours" }),
  }

  addressing = Addressing { team_ids: [kitchen] }
  first = maya.send(Server.posting.post(Details { wording, right_choice: four_hours, addressing }))
  expect picks(ann, first, four_hours)
  expect not picks(bo, first, six_hours) and picks(bo, first, four_hours)
  _ = asks(bo, first, "Does that include soup?")
  expect not picks(cy, first, two_hours)
  wait(1h)
  Shop { maya, noor, ann, bo, cy, di, first }
}

// The notice as `manager` would find it in the form, with two hours made right.
pub fn two_hour_limit(manager: TestClient, id: Str) -> Details {
  var typed = manager.send(Server.posting.details(id))
  typed.right_choice = two_hours
  typed.wording.what_changed = "The limit is now two hours"
  typed
}

// The call that revises a notice, as `manager` sees it now.
pub fn revising(manager: TestClient, id: Str, typed: Details) -> ExportCall<Text> {
  details = manager.send(Server.posting.details(id))
  round = manager.send(Server.reading.open(id)).version.round
  Server.posting.revise(id, Seen.of(Original { details, round }), typed)
}

// Returns the id of the next edition, in which two hours is right.
pub fn revises(manager: TestClient, id: Str) -> Text {
  manager.send(revising(manager, id, two_hour_limit(manager, id)))
}

// The release with layout 0004, which had no editions, saved this after `hot_holding()`.
const old_data = embed "old_hot_holding/"

pub type SavedBy = this_release | last_release

pub fn play_hot_holding(saved_by: SavedBy, scene: fn(Shop)) {
  if saved_by is :this_release { return play(() => scene(hot_holding())) }

  play_on_packed(old_data, () => {
    [maya, noor, ann, bo, cy, di] = ["Maya", "Noor", "Ann", "Bo", "Cy", "Di"].map(
      name => signed_in(name)
    ) else panic("there are six")
    first = copy maya.send(Server.board.mine())[0].id
    scene(Shop { maya, noor, ann, bo, cy, di, first })
  })
}

test "the starting point is the same, whichever release saved it" with scenarios, test_tabs {
  play_hot_holding(each(SavedBy.all), shop => {
    office = shop.maya.open_tab("/")
    expect office.texts(css(".stage-attention .badge")) == ["Unclear", "1 to reply to"]
    expect office.texts(css(".progress")) == ["2 of 3 acknowledged"]
    office.click("Hot holding")
    expect office.has_text(css(".verdict"), "2 of 3 first attempts were wrong.")
    expect office.texts(css(".roster .name")) == ["Cy"]
    expect office.texts(css(".thread p")) == ["Does that include soup?"]

    address: Text = "/notices/{shop.first}"
    for person in [shop.ann, shop.bo] {
      expect person.open_tab(address).texts(css(".choice.right")) == ["4 hours"]
    }

    expect shop.cy.open_tab(address).texts(css(".choice.wrong")) == ["2 hours"]
    expect shop.di.send(Server.board.mine()).is_empty()
  })
}
