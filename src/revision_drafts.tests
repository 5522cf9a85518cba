// A revision that's put down and picked up again, while the notice changes.
import calls { Edit }
import test_tabs { BrowserTab, css }
import server/scenarios { TestClient, wait }
import ./account { joined, signed_in }
import ./board
import ./fixtures { at_closing, fridge_notice, posted }
import ./main { play }
import ./posting { Details }
import ./teams

with scenarios, test_tabs

const warning = "This notice has been edited or clarified since you began."

fn write_revision(tab: BrowserTab) {
  tab.type("Title", "Fridge log")
  tab.type("What changed", "It has a new name.")
  wait(5s)
}

// What `write_revision` makes of the fridge notice.
fn fridge_log() -> Details {
  var typed = fridge_notice(title: "Fridge log")
  typed.wording.what_changed = "It has a new name."
  typed
}

// The page only asks if the notice isn't as the draft left it.
fn continue_draft(tab: BrowserTab) {
  if tab.is_visible("Continue here") { tab.click("Continue here") }
}

fn edits(admin: TestClient, id: Str, change: fn(edit Details)) {
  saved = admin.send(Server.posting.details(id))
  var typed = copy saved
  change(edit typed)
  _ = admin.send(Server.posting.update(id, Edit.of(saved, typed)))
}

fn latest(manager: TestClient) -> Details {
  manager.send(Server.posting.details(manager.send(Server.board.mine())[0].id))
}

fn expect_refusal(tab: BrowserTab) {
  expect tab.is_visible(warning)
  tab.click("Post new edition")
  expect tab.has_text(css("form"), "Read it before you replace it.")
}

test "a revision that's picked up after an edit is refused until its writer has read that" {
  play(() => {
    ((maya, id), admin, ann) = (posted(), signed_in("admin"), joined("ann"))
    office = admin.send(Server.teams.add("Office"))
    tab = maya.open_tab("/notices/{id}/revise")
    write_revision(tab)
    edits(admin, id, (edit it) => {
      it.wording.body = "Log it at closing."
      it.right_choice = at_closing
      it.addressing.team_ids = [office]
    })

    edited = latest(admin)

    for _ in 0..2 {
      tab.reload()
      continue_draft(tab)
      expect_refusal(tab)
      expect latest(admin) == edited and ann.send(Server.board.mine()).is_empty()
    }

    for step in ["I've read it", "Post new edition"] { tab.click(step) }
    expect tab.texts(css(".paper .badge")) == ["Edition 2"] and latest(admin) == fridge_log()
  })
}
