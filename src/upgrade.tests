// Opens a data folder that the release with layout 0002 saved, in this scene:
// - Maya posted the fridge notice. Ann, Bo, Cy and 17 others were right first time.
// - She clarified it, and Di was wrong, which marked it at 1 of 21.
// - Ann and Cy each asked about it, and got a reply. Only Ann opened it after that.
// - Maya put Ann in Kitchen, and posted "Knives" for Kitchen, Bar and Kitchen.
import gzip
import test_tabs { css }
import server/scenarios { TestClient, move_clock, wait }
import ./account { signed_in }
import ./board
import ./discussion { replies }
import ./fixtures { at_closing, clarifying, every_four_hours, first_attempts }
import ./main { play_on }
import ./news
import ./reading

with scenarios, test_tabs

const old_data = embed "old_data/"

// Starts the server on a data folder whose files are gzipped.
pub fn play_on_packed(packed_files: [(Str, [u8])], scene: fn()) {
  paths: List<Text> = packed_files.map(((name, _)) => "data/{name.replace(".gz", "")}")
  contents = packed_files.map(((_, packed)) => gzip.decompress(packed, max_output: 1_000_000))
  play_on(List.filled_by(paths.size, i => (paths[i][..], contents[i][..])), () => {
    wait(48h)  // Each scene uses the same idempotency keys, so the saved ones have to expire.
    scene()
  })
}

// The scene gets Maya, and the ids of the fridge notice and of "Knives".
fn play_upgraded(scene: fn(TestClient, Text, Text)) {
  play_on_packed(old_data, () => {
    maya = signed_in("maya")
    [knives, fridge] = maya.send(Server.board.mine()) else panic("it has two notices")
    scene(maya, fridge.id, knives.id)
  })
}

fn flag(reader: TestClient, id: Str) -> news.Kind? {
  reader.send(Server.board.mine()).first_where(card => card.id == id)?.unread
}

test "old news stays read or unread, and what follows it is flagged whatever the clock does" {
  play_upgraded((maya, id, _) => {
    (ann, bo, cy) = (signed_in("ann"), signed_in("bo"), signed_in("cy"))
    expect flag(ann, id) is none and flag(bo, id) == :clarification and flag(cy, id) == :reply
    for person in [bo, cy] {
      person.open_tab("/notices/{id}").close()
      expect flag(person, id) is none
    }

    move_clock(each(1m, -72h))
    replies(maya, id, ann.send(Server.discussion.of(id)).threads[0].id, "No.")
    expect flag(ann, id) == :reply
    maya.send(clarifying(maya, id))
    for person in [ann, bo, cy] { expect flag(person, id) == :clarification }
  })
}

test "a team that was saved twice is shown once, and its notice can still be edited or copied" {
  (screen, button) = each(("edit", "Save"), ("copy", "Post notice"))
  play_upgraded((maya, _, id) => {
    ann = signed_in("ann")
    expect ann.send(Server.reading.open(id)).audience == "Bar, Kitchen"
    tab = maya.open_tab("/notices/{id}/{screen}")
    tab.type("Title", "Sharp knives")
    tab.click(button)
    card = copy ann.send(Server.board.mine())[0]
    expect card.title == "Sharp knives" and card.audience == "Bar, Kitchen"
  })
}

test "a mark that was saved at 1 of 21 stays until the next clarification" {
  play_upgraded((maya, id, _) => {
    tab = maya.open_tab("/notices/{id}")
    expect tab.is_visible("Unclear") and tab.has_text(css(".verdict"), "1 of 21 first attempts")
    first_attempts(id, ["ed"], each(every_four_hours, at_closing))
    tab.reload()
    expect tab.is_visible("Unclear")
    tab.type("Say it another way", "At 8, 12 and 4.")
    tab.click("Add clarification")
    expect not tab.is_visible("Unclear")
  })
}
