import test_tabs { css }
import server/scenarios { becomes_true, move_clock, wait }
import ./account { signed_in }
import ./discussion { asks }
import ./fixtures { clarifying, picks, posted }
import ./hot_holding { SavedBy, four_hours, play_hot_holding, revises, six_hours, two_hours }
import ./main { play }
import ./posting
import ./board
import ./upkeep

with scenarios, test_tabs

test "a manager sees the same history on each edition, and staff see none" {
  play_hot_holding(each(SavedBy.all), shop => {
    second = revises(shop.maya, shop.first)
    for id in [shop.first, second] {
      tab = shop.noor.open_tab("/notices/{id}")
      expect tab.texts(css(".history li > :first-child")) == ["Edition 1", "Edition 2"]
      expect tab.texts(css(".history .written")) == ["The limit is now two hours"]
      expect tab.texts(css(".history .outcome"))
        == ["2 acknowledged · 2 of 3 first attempts wrong", "0 acknowledged · No attempts"]
      tab.click(css(".history a"))
      expect tab.address() == "/notices/{if id == second { shop.first } else { second }}"
    }

    expect not shop.ann.open_tab("/notices/{second}").is_visible("History")
    expect shop.ann.send(Server.history.of(second)) fails e and e.kind is :forbidden
  })
}

test "each edition has its own date, writer and first attempts, through its clarifications" {
  play_hot_holding(:this_release, shop => {
    wait(24h)
    second = revises(signed_in("admin"), shop.first)
    expect not picks(shop.ann, second, four_hours) and not picks(shop.ann, second, six_hours)
    shop.maya.send(clarifying(shop.maya, second))
    expect picks(shop.bo, second, two_hours)
    tab = shop.maya.open_tab("/notices/{second}")
    expect tab.texts(css(".history .byline")) == ["Maya · Mar 1, 2027", "Admin · Mar 2, 2027"]
    expect tab.texts(css(".history .outcome"))[1] == "1 acknowledged · 1 of 2 first attempts wrong"
  })
}

test "a history has just that notice's editions, in order whatever the clock does" {
  play(() => {
    (maya, first) = posted()
    other = maya.send(Server.posting.post(fixtures.fridge_notice()))
    var ids: List<Text> = [first]
    for i in 0..11 {
      move_clock(-1m)
      ids.push(revises(maya, ids[i]))
    }

    editions = maya.send(Server.history.of(ids[5]))
    expect editions.map(it => it.id) == ids
    expect editions.map(it => it.number) == List.filled_by(12, i => i + 1)
    expect maya.send(Server.history.of(other)).map(it => it.id) == [other]
  })
}

test "a question on a replaced edition still needs a manager, and its reply is flagged" {
  play_hot_holding(:this_release, shop => {
    second = revises(shop.maya, shop.first)
    (office, phone) = (shop.maya.open_tab("/"), shop.bo.open_tab("/"))
    expect office.texts(css(".stage-attention .badge")) == ["Edition 2", "1 to reply to"]
    expect phone.count(css(".news-dot")) == 0
    for step in ["Hot holding", "1 question to reply to on edition 1", "Reply to Bo"] {
      office.click(step)
    }

    office.type("Your reply", "Soup too.")
    for step in ["Send reply", "Board"] { office.click(step) }
    expect office.texts(css(".stage-waiting .badge")) == ["Edition 2"]
    office.click("Hot holding")
    expect office.count(css(".waiting-elsewhere")) == 0

    expect becomes_true(5s, () => phone.count(css("a[href='/archive'] .news-dot")) == 1)
    expect shop.ann.open_tab("/").count(css(".news-dot")) == 0
    phone.click("Archive")
    expect phone.texts(css("tbody .badge")) == ["Edition 1", "Replaced", "New reply"]
    expect phone.count(css(".news-dot")) == 1
    phone.click("Hot holding")
    expect phone.texts(css(".thread p")) == ["Does that include soup?", "Soup too."]
    phone.click("Archive")
    expect phone.count(css(".news-dot")) == 0 and not phone.is_visible("New reply")

    // Acknowledging either edition shows only what was asked on that one.
    expect picks(shop.cy, second, two_hours)
    _ = asks(shop.cy, second, "Is it the first choice?")
    expect shop.cy.send(Server.discussion.of(shop.first)).threads.is_empty()
    expect shop.cy.send(Server.discussion.of(second)).threads.size == 1
    expect shop.ann.send(Server.discussion.of(second)).threads.is_empty()
  })
}

test "what's waiting on every edition adds up on the latest, and on no other notice" {
  play_hot_holding(:this_release, shop => {
    second = revises(shop.maya, shop.first)
    _ = (asks(shop.ann, second, "Why?"), asks(shop.cy, second, "When?"))
    third = revises(shop.maya, second)
    _ = (
      asks(shop.ann, third, "How?"),
      shop.maya.send(Server.posting.post(fixtures.fridge_notice())),
    )
    expect shop.maya.send(Server.board.overview()).notices.map(it => it.waiting) == [0, 4]
    expect shop.maya.open_tab("/notices/{third}").texts(css(".waiting-elsewhere a"))
      == ["1 question to reply to on edition 1", "2 questions to reply to on edition 2"]
  })
}

test "the Archive tab has a dot only while the news is in the archive" {
  play_hot_holding(:this_release, shop => {
    shop.maya.send(clarifying(shop.maya, shop.first))
    expect not shop.ann.send(Server.board.archive_has_news())
    shop.maya.send(Server.upkeep.set_archived(shop.first, true))
    expect [shop.ann, shop.cy, shop.di].map(it => it.send(Server.board.archive_has_news()))
      == [true, false, false]
  })
}
