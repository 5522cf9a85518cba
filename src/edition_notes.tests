// What people are shown of a notice that has been revised.
import test_tabs { css }
import server/scenarios { TestClient, becomes_true, wait }
import ./board
import ./closing_up { play_closing_up }
import ./fixtures { every_four_hours, picks }
import ./hot_holding {
  SavedBy, Shop, four_hours, play_hot_holding, revises, revising, two_hour_limit, two_hours,
}
import ./people
import ./reading
import ./teams
import ./upkeep

with scenarios, test_tabs

test "everyone has the new edition to acknowledge, and is told what changed" {
  play_hot_holding(each(SavedBy.all), shop => {
    _ = revises(shop.maya, shop.first)
    for (person, had_acknowledged) in [(shop.ann, true), (shop.bo, true), (shop.cy, false)] {
      tab = person.open_tab("/")
      expect tab.texts(css("h3")) == ["Hot holding"]
        and tab.texts(css(".to-do .badge")) == ["Edition 2"]
      tab.click("Hot holding")
      expect tab.texts(css(".reading > :first-child .written")) == ["The limit is now two hours"]
      expect tab.texts(css(".paper .badge")) == ["Edition 2"]
      expect tab.has_text(css("main"), "You acknowledged edition 1 on Mar 1, 2027, 9:00")
        == had_acknowledged
      expect tab.count(css(".choice")) == 3 and tab.count(css(".wrong, .right")) == 0
    }

    office = shop.maya.open_tab("/")
    expect office.texts(css(".progress")) == ["0 of 3 acknowledged"]
    expect office.texts(css(".figures dd"))[0] == "0"
    office.visit("/notices/{shop.first}")
    expect office.texts(css(".paper .badge")) == ["Edition 1", "Replaced", "Unclear"]
    office.click("Manage")
    expect office.texts(css("[role=menuitem]")) == ["Copy to a new notice"]
    expect not office.is_visible("Clarify") and not office.is_visible("Email a reminder")
  })
}

test "a replaced edition says that it's out of date, and links to the latest" {
  play_hot_holding(:this_release, shop => {
    tab = shop.cy.open_tab("/notices/{shop.first}")
    expect tab.is_visible("Acknowledge") and tab.is_visible("Ask")
    third = revises(shop.maya, revises(shop.maya, shop.first))
    expect becomes_true(5s, () => tab.is_visible("This edition is out of date."))
    expect not tab.is_visible("Acknowledge") and not tab.is_visible("Ask")
    tab.click("Read the latest edition")
    expect tab.address() == "/notices/{third}"
      and not tab.is_visible("This edition is out of date.")
  })
}

test "an answer is only said to be right for its own edition once that's replaced" {
  play_closing_up(:this_release, kitchen => {
    expect picks(kitchen.ann, kitchen.ids[2], every_four_hours)
    kitchen.maya.send(Server.upkeep.set_archived(kitchen.ids[2], each(false, true)))
    for (person, id, words) in [
      (kitchen.ann, kitchen.ids[2], "That's right."),
      (kitchen.bo, kitchen.ids[1], "That was right for this edition."),
    ] {
      told = person.open_tab("/notices/{id}").texts(css(".question [role=status]"))
      expect told[0].starts_with("{words} You acknowledged this on Mar 1, 2027")
    }
  })
}

test "you're told the last earlier edition that you acknowledged" {
  play_hot_holding(:this_release, shop => {
    second = revises(shop.maya, shop.first)
    expect picks(shop.ann, second, two_hours)
    third = revises(shop.maya, second)
    wait(1h)
    expect picks(shop.ann, third, two_hours)
    ids = [shop.first, second, third]
    told = ids.map(id => shop.ann.send(Server.reading.open(id)).acknowledged_earlier)
    expect told.map(it => it?.edition) == [none, some(1), some(2)]
    expect told[2]?.at == shop.ann.send(Server.reading.open(second)).acknowledgement?.at
    expect shop.bo.send(Server.reading.open(third)).acknowledged_earlier?.edition == 1
  })
}

// Ann acknowledges edition 2, and edition 3 is for Counter alone. Returns the ids of those two.
fn move_to_the_counter(shop: Shop) -> (Text, Text) {
  second = revises(shop.maya, shop.first)
  expect not picks(shop.ann, second, four_hours) and picks(shop.ann, second, two_hours)
  var typed = two_hour_limit(shop.maya, second)
  typed.wording.title = "Holding at the counter"
  typed.addressing.team_ids = [counter_id(shop)]
  third = shop.maya.send(revising(shop.maya, second, typed))
  (second, third)
}

fn counter_id(shop: Shop) -> Text { copy shop.maya.send(Server.teams.list())[0].id }

// The bodies of the replies behind someone's board, their archive and these notices.
fn all_that_is_sent(person: TestClient, ids: [Text]) -> Text {
  var replies = [Server.board.mine(), Server.board.archived()].map(it => person.post_call(it))
  for id in ids { replies.push(person.post_call(Server.reading.open(id))) }
  replies.map(reply => reply.body).join("\n")
}

test "staff open only the editions that are for their team" {
  play_hot_holding(:this_release, shop => {
    (second, third) = move_to_the_counter(shop)
    ids = [shop.first, second, third]
    expect shop.di.open_tab("/").texts(css(".to-do :is(h3, .badge)"))
      == ["Holding at the counter", "Edition 3"]
    for (person, id) in [(shop.di, shop.first), (shop.di, second), (shop.ann, third)] {
      expect person.send(Server.reading.open(id)) fails e and e.kind is :not_found
    }

    (to_di, to_ann) = (all_that_is_sent(shop.di, ids), all_that_is_sent(shop.ann, ids))
    for word in ["Hot holding", shop.first, second] {
      expect to_ann.contains(word) and not to_di.contains(word)
    }

    for word in ["Holding at the counter", third] {
      expect to_di.contains(word) and not to_ann.contains(word)
    }

    tab = shop.ann.open_tab("/")
    expect tab.is_visible("Nothing has been posted for you yet.")
    tab.click("Archive")
    expect tab.texts(css("tbody .badge")) == ["Edition 2", "Replaced", "Edition 1", "Replaced"]
    tab.visit("/notices/{shop.first}")
    expect tab.is_visible("This edition is out of date.") and tab.count(css(".out-of-date a")) == 0
  })
}

test "someone who has changed team is told what they acknowledged, with no link to it" {
  play_hot_holding(:this_release, shop => {
    (second, third) = move_to_the_counter(shop)
    shop.maya.send(Server.teams.assign(people.id_of(shop.maya, "Ann"), counter_id(shop)))
    expect shop.ann.open_tab("/notices/{third}").has_text(css("main"), "You acknowledged edition 2")
    sent = all_that_is_sent(shop.ann, [shop.first, second, third])
    for word in ["Hot holding", shop.first, second] { expect not sent.contains(word) }
  })
}
