import test_tabs { css }
import server/scenarios { move_clock, wait }
import ./account { signed_in }
import ./fixtures { clarifying, picks, posted }
import ./hot_holding { SavedBy, four_hours, play_hot_holding, revises, six_hours, two_hours }
import ./main { play }
import ./posting

with scenarios, test_tabs

test "a manager sees the same history on each edition, and staff see none" {
  play_hot_holding(each(SavedBy.all), shop => {
    second = revises(shop.maya, shop.first)
    for id in [shop.first, second] {
      tab = shop.noor.open_tab("/notices/{id}")
      expect tab.texts(css(".history li > :first-child")) == ["Edition 1", "Edition 2"]
      expect tab.texts(css(".history .written")) == ["The limit is now two hours"]
      expect tab.texts(css(".history .outcome"))
        == ["2 acknowledged · 2 of 3 first attempts wrong", "0 acknowledged · No attempts"]
      tab.click(css(".history a"))
      expect tab.address() == "/notices/{if id == second { shop.first } else { second }}"
    }

    expect not shop.ann.open_tab("/notices/{second}").is_visible("History")
    expect shop.ann.send(Server.history.of(second)) fails e and e.kind is :forbidden
  })
}

test "each edition has its own date, writer and first attempts, through its clarifications" {
  play_hot_holding(:this_release, shop => {
    wait(24h)
    second = revises(signed_in("admin"), shop.first)
    expect not picks(shop.ann, second, four_hours) and not picks(shop.ann, second, six_hours)
    shop.maya.send(clarifying(shop.maya, second))
    expect picks(shop.bo, second, two_hours)
    tab = shop.maya.open_tab("/notices/{second}")
    expect tab.texts(css(".history .byline")) == ["Maya · Mar 1, 2027", "Admin · Mar 2, 2027"]
    expect tab.texts(css(".history .outcome"))[1] == "1 acknowledged · 1 of 2 first attempts wrong"
  })
}

test "a history has just that notice's editions, in order whatever the clock does" {
  play(() => {
    (maya, first) = posted()
    other = maya.send(Server.posting.post(fixtures.fridge_notice()))
    var ids: List<Text> = [first]
    for i in 0..11 {
      move_clock(-1m)
      ids.push(revises(maya, ids[i]))
    }

    editions = maya.send(Server.history.of(ids[5]))
    expect editions.map(it => it.id) == ids
    expect editions.map(it => it.number) == List.filled_by(12, i => i + 1)
    expect maya.send(Server.history.of(other)).map(it => it.id) == [other]
  })
}
