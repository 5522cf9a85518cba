// See the differences, as people use it.
import calls { Edit }
import test_tabs { BrowserTab, css }
import server/scenarios { TestClient, becomes_true }
import server/two_worlds
import ./closing_up { play_closing_up, rewrites, two_editions }
import ./fixtures { every_four_hours, fridge_notice, new_manager, picks }
import ./hot_holding { SavedBy, revising, two_hour_limit }
import ./main { play }
import ./people { id_of }
import ./posting
import ./reading
import ./saved/notice_rows { Body, Title }
import ./teams
import ./upkeep
import ./account

with scenarios, test_tabs

const see = "See the differences"
const moved = "Lines have moved, or repeat differently. Read the whole text."

fn opens_differences(person: TestClient, id: Str) -> BrowserTab {
  tab = person.open_tab("/notices/{id}")
  tab.click(see)
  tab
}

// All that shows under See the differences, from top to bottom.
fn shown(tab: BrowserTab) -> List<Text> { tab.texts(css(".differences :is(p, h2, li)")) }

const from_1_to_2: List<Text> = ["Compared with edition 1", moved]
  + ["No longer says", "Empty the fryer."]
  + ["Now says", "Drain and cover the fryer."]

const from_1_to_3: List<Text> = ["Compared with edition 1", moved, "Earlier title", "Closing up"]
  + ["Now says", "Log the fridge temperature."]

const from_2_to_3: List<Text> = ["Compared with edition 2", "Earlier title", "Closing up"]
  + ["No longer says", "Drain and cover the fryer."]
  + ["Now says", "Empty the fryer.", "Log the fridge temperature."]

test "the differences begin closed, and looking at them is no attempt or acknowledgement" {
  play(() => {
    kitchen = two_editions()
    expect not kitchen.ann.open_tab("/notices/{kitchen.ids[0]}").is_visible(see)
    address: Text = "/notices/{kitchen.ids[1]}"
    tab = kitchen.ann.open_tab(address)
    expect tab.is_visible(see) and shown(tab) == []
    tab.click(see)
    expect shown(tab) == from_1_to_2 and tab.address() == address

    expect not kitchen.maya.send(Server.posting.has_been_tried(kitchen.ids[1]))
    expect kitchen.maya.open_tab(address).texts(css(".roster .name")) == ["Ann", "Bo", "Cy"]
  })
}

test "each person compares with the last edition that they acknowledged, or the one before" {
  play_closing_up(each(SavedBy.all), kitchen => {
    expect shown(opens_differences(kitchen.ann, kitchen.ids[2])) == from_1_to_3
    for person in [kitchen.bo, kitchen.cy, kitchen.maya] {
      expect shown(opens_differences(person, kitchen.ids[2])) == from_2_to_3
    }
  })
}

test "the differences are the same after answering, and on a replaced or an archived edition" {
  play_closing_up(each(SavedBy.all), kitchen => {
    anns = opens_differences(kitchen.ann, kitchen.ids[2])
    for step in ["Every four hours", "Acknowledge"] { anns.click(step) }
    expect anns.has_text(css(".question"), "That's right.") and shown(anns) == from_1_to_3

    bos = kitchen.bo.open_tab("/archive")
    bos.click(css("a[href='/notices/{kitchen.ids[1]}']"))
    bos.click(see)
    expect shown(bos) == from_1_to_2

    // Following a link to another edition closes them again.
    bos.click("Read the latest edition")
    expect bos.is_visible(see) and shown(bos) == []

    kitchen.maya.send(Server.upkeep.set_archived(kitchen.ids[2], true))
    expect shown(opens_differences(kitchen.ann, kitchen.ids[2])) == from_1_to_3
  })
}

test "a repeated line is pointed out, and the differences follow an edit" {
  play_closing_up(:this_release, kitchen => {
    maya = kitchen.maya
    expect picks(kitchen.ann, kitchen.ids[2], every_four_hours)
    var typed = maya.send(Server.posting.details(kitchen.ids[2]))
    typed.wording.prompt = "How often is the fridge logged?"
    typed.wording.body = "Lock the back door.\n\nWipe the counters.  \nEmpty the fryer.\nLog the fridge temperature.\nLock the back door."
    fourth = maya.send(revising(maya, kitchen.ids[2], typed))
    tabs = [maya, kitchen.ann].map(person => opens_differences(person, fourth))
    for tab in tabs { expect shown(tab) == ["Compared with edition 3", moved] }

    var edited = copy typed
    edited.wording.body = body(typed.wording.body.replace("back", "BACK"))
    _ = maya.send(Server.posting.update(fourth, Edit.of(typed, edited)))
    expected: List<Text> = ["Compared with edition 3"]
      + ["No longer says", "Lock the back door."]
      + ["Now says", "Lock the BACK door."]
    for tab in tabs { expect becomes_true(5s, () => shown(tab) == expected) }
  })
}

fn body(text: Str) -> Body { Body.of(text) else panic("that's within the limit") }

// What Ann is shown once Maya has changed a notice's text. Here " / " stands for a line break.
fn shown_for(earlier: Str, later: Str, title: Title = "Fridge checks") -> List<Text> {
  (maya, ann) = (new_manager("maya"), account.joined("ann"))
  var typed = fridge_notice()
  typed.wording.body = body(earlier.replace(" / ", "\n"))
  first = maya.send(Server.posting.post(typed))
  second = rewrites(maya, first, title, body(later.replace(" / ", "\n")))
  shown(opens_differences(ann, second))[1..]
}

test "when lines have only moved or repeat differently, it says so and lists nothing" {
  (earlier, later) = each(
    ("Turn off the gas. / Clean the hob.", "Clean the hob. / Turn off the gas."),
    (
      "Do: / Wear gloves / Don't: / Use bleach / Run",
      "Do: / Wear gloves / Use bleach / Don't: / Run",
    ),
    ("A / B", "A / B / A"),
    ("A / B / A", "A / B"),
  )
  play(() => { expect shown_for(earlier, later) == [moved] })
}

test "that lines have moved comes before all that's listed, and only if the shared ones have" {
  lists: List<Text> = ["No longer says", "B", "Now says", "D"]
  play(() => {
    match each(0..4) {
      0 => {
        expect shown_for("A / B / C", "C / A / D") == [Text(moved)] + lists
      }
      1 => { expect shown_for("A / B / C", "D / A / C") == lists }
      2 => {
        expect shown_for("A / B", "B / A", title: "Log")
          == [moved, "Earlier title", "Fridge checks"]
      }
      else => {
        expect shown_for("A / B / C", "A /  / B   / C") == ["The title and the text are the same."]
      }
    }
  })
}

test "a new title alone, or a line that's only dropped, is a difference" {
  play(() => {
    kitchen = two_editions()
    text = kitchen.maya.send(Server.posting.details(kitchen.ids[1])).wording.body
    third = rewrites(kitchen.maya, kitchen.ids[1], "Closing", text)
    fourth = rewrites(kitchen.maya, third, "Closing", "Lock the back door.\nWipe the counters.")
    expect shown(opens_differences(kitchen.cy, third))
      == ["Compared with edition 2", "Earlier title", "Closing up"]
    expect shown(opens_differences(kitchen.cy, fourth))
      == ["Compared with edition 3", "No longer says", "Drain and cover the fryer."]
  })
}

test "1,000 lines are all listed, and one of 5,000 characters fits a phone as it was typed" {
  set_time_limit(120s)
  play(() => {
    (maya, ann) = (new_manager("maya"), account.joined("ann"))
    [a_lines, b_lines] = ["a", "b"].map(letter => {
      List.filled_by(1_000, n => Text("{letter}{n.zero_pad(3)}"))
    }) else panic("there are two")

    var typed = fridge_notice()
    typed.wording.body = body(a_lines.join("\n"))
    first = maya.send(Server.posting.post(typed))
    second = rewrites(maya, first, "Fridge checks", body(b_lines.join("\n")))
    tab = opens_differences(ann, second)
    expect tab.texts(css(".no-longer-says li")) == a_lines
    expect tab.texts(css(".now-says li")) == b_lines

    long_line = "<b>Hot</b>".pad_end(5_000, fill: 'W')
    third = rewrites(maya, second, "Fridge checks", body(long_line))
    for person in [ann, maya] {
      phone = opens_differences(person, third)
      phone.resize(320, 640)
      expect phone.texts(css(".now-says li")) == [long_line]
      expect not phone.overflows_horizontally(css("html"))
    }
  })
}

// Edition 4 is for everyone, and those before it were only for Kitchen.
test "staff get no comparison with an edition that isn't for their team" {
  play_closing_up(:this_release, kitchen => {
    (maya, di) = (kitchen.maya, account.joined("Di"))
    var typed = two_hour_limit(maya, kitchen.ids[2])
    (typed.wording.title, typed.wording.body) = ("Going home", "Turn off the lights.")
    typed.addressing.team_ids = []
    fourth = maya.send(revising(maya, kitchen.ids[2], typed))
    maya.send(Server.teams.assign(id_of(maya, "Ann"), none))

    for (person, edition) in [(di, 3), (kitchen.ann, 1)] {
      tab = opens_differences(person, fourth)
      expect shown(tab)
        == ["Edition {edition} isn't for your team, so this one can't be compared with it."]
      for word in ["Closing", "fryer"] { expect not tab.received_text().contains(word) }
    }

    bos = opens_differences(kitchen.bo, fourth)
    expect shown(bos)[0] == "Compared with edition 2"
    for word in ["Closing", "fryer"] { expect bos.received_text().contains(word) }

    // It's the edition being compared with that matters, and not those before it.
    fifth = rewrites(maya, fourth, "Going home", "Turn off the lights.\nSet the alarm.")
    expect shown(opens_differences(di, fifth))
      == ["Compared with edition 4", "Now says", "Set the alarm."]
  })
}

test "staff who may not open the earlier edition aren't told whether its lines moved" {
  set_time_limit(5m)
  two_worlds.run(play, worlds => {
    (maya, di) = (new_manager("maya"), account.joined("di"))
    var posted = fixtures.for_teams("Closing up", [maya.send(Server.teams.add("Kitchen"))])
    posted.wording.body = "A\nB"
    first = maya.send(Server.posting.post(posted))
    var swapped = copy posted
    swapped.wording.body = "B\nA"
    _ = worlds.secretly_either(
      owner: maya,
      outsiders: [di],
      () => maya.post_call(Server.posting.update(first, Edit.of(posted, posted))),
      () => maya.post_call(Server.posting.update(first, Edit.of(posted, swapped))),
    )

    var typed = copy posted
    (typed.wording.what_changed, typed.addressing.team_ids) = ("It's for everyone now.", [])
    second = maya.send(revising(maya, first, typed))
    expect di.send(Server.reading.open(second)).comparison?.edition == 1
  })
}
