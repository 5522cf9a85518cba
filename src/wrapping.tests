// Long words on a phone. test/wrapping.py tries every screen.
import test_tabs { BrowserTab, css }
import server/scenarios
import ./account { joined }
import ./fixtures { fridge_notice, new_manager }
import ./main { play }
import ./posting
import ./saved/notice_rows { ChoiceText }

with scenarios, test_tabs

const link: ChoiceText = "https://intranet.example.com/food_safety/fridge_temperature_log_2027"

fn expect_whole_link(tab: BrowserTab, selector: Str, width: Int) {
  place = css(selector, showing: link)
  box = tab.bounding_box(place)
  expect box.x >= 0.0 and box.x + box.width <= F64(width)
  expect not tab.overflows_horizontally(place) and not tab.overflows_horizontally(css("html"))
}

test "a link can be read on a phone, in a choice, the results and the dialog that removes it" {
  set_time_limit(120s)
  width = each(320, 390)
  play(() => {
    (maya, ann) = (new_manager("maya"), joined("ann"))
    var typed = fridge_notice()
    typed.wording.choices[0].text = link
    typed.wording.choices[2].text = ChoiceText.of("W".repeat(200)) else panic("that's the limit")
    address: Text = "/notices/{maya.send(Server.posting.post(typed))}"

    phone = ann.open_tab(address)
    phone.resize(width, 640)
    expect_whole_link(phone, ".choice", width)
    for step in [link, "Acknowledge"] { phone.click(step) }
    phone.type("Not sure about something?", "Is it {link}")
    for step in ["Ask", "Remove what ann asked"] { phone.click(step) }
    for place in [".choice", "dialog"] { expect_whole_link(phone, place, width) }

    office = maya.open_tab(address)
    office.resize(width, 640)
    for place in [".alert.warning", ".results li", ".verdict"] {
      expect_whole_link(office, place, width)
    }
  })
}
