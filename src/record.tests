import test_tabs { BrowserTab, css }
import server/scenarios { TestClient, anonymous, wait }
import ./account { signed_in }
import ./closing_up { play_closing_up }
import ./fixtures {
  at_closing, due_on, every_four_hours, fridge_notice, new_manager, picks, posted,
}
import ./hot_holding { Shop, four_hours, play_hot_holding, revises, two_hours }
import ./main { play }
import ./people { id_of, invited }
import ./posting
import ./teams
import ./upkeep

with scenarios, test_tabs

// Maya revises the notice. Ann gets edition 2 wrong, and then right.
pub fn ann_acknowledges_again(shop: Shop) {
  second = revises(shop.maya, shop.first)
  expect not picks(shop.ann, second, four_hours) and picks(shop.ann, second, two_hours)
}

// The cells of each of the record's two tables. A browser may put any kind of space before "AM".
fn cells(tab: BrowserTab) -> List<List<Text>> {
  ["outstanding", "acknowledged"].map(part => {
    tab.texts(css(".{part} tr:has(a) td")).map(cell => cell.replace("\u{202f}", " "))
  })
}

test "a record has what someone is outstanding on, and each edition that they've acknowledged" {
  play_hot_holding(:this_release, shop => {
    ann_acknowledges_again(shop)
    (anns, cys) = (shop.maya.open_tab("/people"), shop.maya.open_tab("/"))
    anns.click("Ann")
    for step in ["Hot holding", "Cy"] { cys.click(step) }
    expect anns.texts(css("h1")) == ["Ann"] and anns.is_visible("Nothing is outstanding.")
    acknowledged: List<Text> = ["Hot holding", "2", "Mar 1, 2027, 10:00 AM", "On the board"]
      + ["Hot holding", "1", "Mar 1, 2027, 9:00 AM", "Replaced"]
    expect cells(anns) == [[], acknowledged]
    expect cells(cys) == [["Hot holding", "2", "No due date"], []]

    for name in ["Ann", "Cy"] {
      shop.maya.send(Server.people.set_disabled(id_of(shop.maya, name), true))
    }

    for tab in [anns, cys] { tab.reload() }
    expect cells(anns) == [[], acknowledged] and cells(cys) == [[], []]
  })
}

test "an empty list takes one line on a phone" {
  (name, part, words) = each(
    ("Ann", "outstanding", "Nothing is outstanding."),
    ("Cy", "acknowledged", "Nothing has been acknowledged yet."),
  )
  play_closing_up(:this_release, kitchen => {
    expect picks(kitchen.ann, kitchen.ids[2], every_four_hours)
    tab = kitchen.maya.open_tab("/people/{id_of(kitchen.maya, name)}")
    tab.resize(360, 640)
    under_heading = css(".{part} > :not(h2)")
    expect tab.texts(under_heading) == [words] and tab.bounding_box(under_heading).height < 30.0
  })
}

test "only managers can open a record, even one's own" {
  play_hot_holding(:this_release, shop => {
    ann_id = id_of(shop.maya, "Ann")
    opening = Server.record.of(ann_id)
    expect shop.noor.send(opening).acknowledged.size == 1
    for person in [shop.ann, shop.bo] {
      expect person.send(opening) fails e and e.kind is :forbidden
    }

    expect anonymous().send(opening) fails e and e.kind is :signed_out
    expect shop.bo.open_tab("/people/{ann_id}").is_visible("You don't have permission to do that.")
    expect shop.maya.send(Server.record.of("nobody")) fails e and e.kind is :not_found
  })
}

test "what's outstanding is in the order of that person's board, with its due dates" {
  play(() => {
    (maya, (ann, ann_id)) = (new_manager("maya"), invited("ann"))
    for (title, day) in [
      ("C", "none"), ("B1", "2027-03-09"), ("D", "none"), ("A", "2027-03-08"), ("B2", "2027-03-09"),
    ] {
      _ = maya.send(Server.posting.post(due_on(title, day)))
      wait(1h)
    }

    tab = maya.open_tab("/people/{ann_id}")
    expect tab.texts(css(".outstanding td a")) == ["A", "B1", "B2", "C", "D"]
    expect tab.texts(css(".outstanding td a")) == ann.open_tab("/").texts(css(".to-do h3"))
    expect tab.texts(css(".outstanding .badge")) == ["Due Mar 8", "Due Mar 9", "Due Mar 9"]
  })
}

test "acknowledgements are newest first, and stay after a change of team or role" {
  play(() => {
    (admin, (ann, ann_id)) = (signed_in("admin"), invited("ann"))
    bar = admin.send(Server.teams.add("Bar"))
    admin.send(Server.teams.assign(ann_id, bar))
    ids = ["A", "B", "C", "D", "E"].map(
      title => admin.send(Server.posting.post(fixtures.for_teams(title, [bar])))
    )
    for i in [1, 2, 0] {
      wait(1m)
      expect picks(ann, ids[i], every_four_hours)
    }

    for i in [2, 3] { admin.send(Server.upkeep.set_archived(ids[i], true)) }
    before = admin.send(Server.record.of(ann_id))
    expect before.outstanding.map(it => it.title) == ["E"]
    expect before.acknowledged.map(it => "{it.title}: {it.status.label}")
      == ["A: On the board", "C: Archived", "B: On the board"]

    admin.send(each(Server.teams.assign(ann_id, none), Server.people.set_role(ann_id, :manager)))
    expect admin.send(Server.record.of(ann_id)) == Record { ..before, outstanding: [] }
  })
}

test "a wrong pick changes nothing in a record" {
  play(() => {
    ((maya, id), (ann, ann_id)) = (posted(), invited("ann"))
    before = maya.send(Server.record.of(ann_id))
    expect not picks(ann, id, at_closing)
    expect before.outstanding.size == 1 and maya.send(Server.record.of(ann_id)) == before
  })
}

test "someone who has only been invited is outstanding" {
  play(() => {
    (maya, id) = posted()
    maya.send(Server.people.invite("Ann", "ann@example.com", :staff, none))
    expect maya.send(Server.record.of(id_of(maya, "Ann"))).outstanding.map(it => it.id) == [id]
  })
}
