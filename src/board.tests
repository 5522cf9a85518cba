import test_tabs { css }
import server/scenarios { anonymous, wait }
import ./account { joined }
import ./cafe { busy_cafe }
import ./discussion { asks }
import ./fixtures { at_closing, due_on, new_manager, picks, posted }
import ./main { play }
import ./posting

with scenarios, test_tabs

test "a new board is empty, and a visitor can't read it" {
  play(() => {
    expect joined("ann").open_tab("/").is_visible("Nothing has been posted for you yet.")
    expect new_manager("maya").open_tab("/").has_text(css(".empty"), "Post a notice")
    expect anonymous().send(Server.board.mine()) fails e and e.kind is :signed_out
  })
}

test "staff see what's left to acknowledge, with the soonest due first" {
  play(() => {
    tab = busy_cafe().ann.open_tab("/")
    expect tab.is_visible("You have 2 notices to acknowledge.")
    expect tab.texts(css(".to-do h3")) == ["Bin day has moved", "Taking an allergy order"]
    expect tab.texts(css(".to-do .badge")) == ["Was due Mar 2", "New reply", "Due Mar 5"]
    expect tab.texts(css(".updated h3")) == ["Tips are pooled from Monday"]
    expect tab.texts(css(".done h3")) == ["Knives stay out of the sink"]
    expect not tab.is_visible("New notice") and not tab.is_visible("People")
  })
}

test "a manager sees what needs them, and how far each notice has got" {
  play(() => {
    tab = busy_cafe().maya.open_tab("/")
    expect tab.texts(css(".figures dd")) == ["1", "2", "6"]
    expect tab.texts(css(".stage-attention .badge")) == ["Unclear", "2 to reply to", "Due Mar 5"]
    expect tab.texts(css(".stage-waiting h3"))
      == ["Bin day has moved", "Tips are pooled from Monday"]
    expect tab.texts(css(".stage-finished h3")) == ["Knives stay out of the sink"]
    expect tab.texts(css(".progress"))
      == ["3 of 6", "0 of 6", "2 of 6", "3 of 3"].map(it => "{it} acknowledged")
    expect tab.attribute(css(".stage-attention .fill"), "style") is some(style)
      and style.contains("50%")
  })
}

test "a notice needs its manager if it's unclear, or if something asked has no reply" {
  play(() => {
    ((maya, id), ann) = (posted(), joined("ann"))
    if each(true, false) { _ = picks(ann, id, at_closing) } else { _ = asks(ann, id, "Why?") }
    expect maya.open_tab("/").texts(css(".stage-attention h3")) == ["Fridge checks"]
  })
}

test "the archive has the notices that were taken down, and whether you acknowledged them" {
  play(() => {
    shop = busy_cafe()
    (anns, flos) = (shop.ann.open_tab("/archive"), shop.flo.open_tab("/archive"))
    expect anns.texts(css("tbody a")) == ["Half-term hours"]
    expect anns.texts(css("tbody td")).last() == "Mar 1, 2027"
    expect flos.texts(css("tbody td")).last() == "No"
  })
}

test "a notice becomes overdue on a screen that's left open past midnight" {
  play(() => {
    _ = new_manager("maya").send(Server.posting.post(due_on("Bins", "2027-03-01")))
    wait(14h + 55m)
    tab = joined("ann").open_tab("/")
    expect tab.is_visible("Due today")
    wait(10m)
    expect tab.is_visible("Was due Mar 1")
  })
}

test "of two notices from one day, the one that has waited longer comes first" {
  play(() => {
    (maya, _) = posted()
    wait(1h)
    _ = maya.send(Server.posting.post(fixtures.fridge_notice(title: "Bins")))
    expect joined("ann").open_tab("/").texts(css(".to-do h3")) == ["Fridge checks", "Bins"]
  })
}

test "notices to acknowledge go by their due dates, and then in the order they were posted" {
  deadlines = ["2027-03-08", "2027-03-09", "none"]
  chosen = [each(deadlines), each(deadlines), each(deadlines)]
  play(() => {
    maya = new_manager("maya")
    titles = List.filled_by(3, i => "{chosen[i]} {i}")  // These sort as their notices should.
    for i, title in titles {
      _ = maya.send(Server.posting.post(due_on(title, chosen[i])))
      wait(10h)
    }

    expect joined("ann").open_tab("/").texts(css(".to-do h3")) == titles.sorted()
  })
}
