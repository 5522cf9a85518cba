import calls
import test_tabs
import time
import server/scenarios { TestClient, anonymous }
import ./fixtures { due_on, every_four_hours, new_manager, picks }
import ./hot_holding { play_hot_holding }
import ./main { play }
import ./people { id_of, invited }
import ./posting
import ./record { Line, ann_acknowledges_again }
import ./upkeep
import ./reading

with scenarios, test_tabs

const headings: List<Text> = [
  "Name", "Email", "Notice", "Edition", "Notice status", "Due", "Acknowledged",
]

// Follows the link on the person's record.
fn downloaded_rows(manager: TestClient, person_id: Str) -> List<List<Text>> {
  address =
    manager.open_tab("/people/{person_id}").attribute("Download", "href") else panic("it's a link")
  reply = manager.get(address)
  expect reply.header("content-disposition").starts_with("attachment")
  expect reply.header("cache-control").contains("no-store")
  csv.rows(reply.body, ',')
}

test "a download has a heading row and the record's rows, and is only for managers" {
  play_hot_holding(:this_release, shop => {
    ann_acknowledges_again(shop)
    ann_id = id_of(shop.maya, "Ann")
    rows = downloaded_rows(shop.noor, ann_id)
    expect rows.size == 3 and rows[0] == headings
    expect rows[1][..6] == ["Ann", "ann@example.com", "Hot holding", "2", "On the board", ""]
    expect rows[2][..6] == ["Ann", "ann@example.com", "Hot holding", "1", "Replaced", ""]
    expect rows[1][6].starts_with("2027-03-01T10:00") and rows[1][6].ends_with("Z")
    expect time.parse(rows[2][6])
      == shop.ann.send(Server.reading.open(shop.first)).acknowledgement?.at
    expect downloaded_rows(shop.maya, id_of(shop.maya, "Di")) == [headings]

    address: Text = "/people/{ann_id}/record.csv"
    expect [shop.bo, shop.ann, anonymous()].map(it => it.get(address).status()) == [403, 403, 401]
    expect shop.maya.get("/people/nobody/record.csv").status() == 404
  })
}

test "outstanding rows come first, with their due dates and no time" {
  play(() => {
    (maya, (ann, ann_id)) = (new_manager("maya"), invited("ann"))
    ids = [due_on("Bins", "none"), due_on("Ice", "2027-03-09"), due_on("Tips", "2027-03-02")].map(
      it => maya.send(Server.posting.post(it))
    )
    expect picks(ann, ids[2], every_four_hours)
    maya.send(Server.upkeep.set_archived(ids[2], true))
    at = ann.send(Server.reading.open(ids[2])).acknowledgement?.at else panic("she was right")
    expect downloaded_rows(maya, ann_id)[1..].map(row => row[2..].join("|")) == [
      "Ice|1|On the board|2027-03-09|",
      "Bins|1|On the board||",
      "Tips|1|Archived|2027-03-02|{at}",
    ]
  })
}

test "a name or a title that looks like a formula or a date stays text, in one cell" {
  text = each(`=1+1, "hot"`, "+A", "-A", "@SUM(A)", " =A", "\u{a0}=A", "\t=A", "1 May", "TRUE")
  play(() => {
    (maya, (_, ann_id)) = (new_manager("maya"), invited("ann"))
    _ = maya.send(Server.people.rename(ann_id, calls.Edit.of("ann", text)))
    _ = maya.send(Server.posting.post(fixtures.fridge_notice(title: text)))
    cell: Text = "'{unicode.trim(text)}"
    expect downloaded_rows(maya, ann_id)
      == [headings, [cell, "ann@example.com", cell, "1", "On the board", "", ""]]
  })
}

type Piece = Char where "=+-@,;\"' \t\r\n1aé".chars.any(c => c == it)

test "any name and title can be read back from their own cells" (pieces: List<Piece>) {
  text = pieces.map(piece => "{piece}").join("")
  line = Line {
    id: "1",
    title: text,
    edition: 1,
    status: :archived,
    posted_at: Moment.epoch(),
    due: none,
    acknowledged_at: none,
  }

  var sheet = to_sheet(Record { name: text, email: "a@b.c", outstanding: [line], acknowledged: [] })
  [_, row] = csv.rows(sheet.take_text(), ',') else panic("it has two rows")
  expect row.size == 7
  for cell in [row[0], row[2]] {
    expect csv.unescape_formula(cell) == unicode.trim(text)
    expect not cell.starts_with("=") and not cell.starts_with("@")

    // The writer leaves a sign alone if only a number's punctuation follows, as in "+,". That's no
    // formula, since it has no operand.
    if cell.starts_with("+") or cell.starts_with("-") {
      expect cell.bytes[1..].all(byte => byte is ',' | '\'' | ' ')
    }
  }
}
