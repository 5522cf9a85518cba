// What a manager had typed under Edit when someone's answer fixed the wording.
import test_tabs { BrowserTab, css }
import server/scenarios { wait }
import ./account { joined, sign_in_by_form }
import ./fixtures { at_closing, fridge_notice, picks, posted }
import ./main { play }
import ./posting
import ./reading

with scenarios, test_tabs

// Each label, and then its text.
fn not_saved(tab: BrowserTab) -> List<Text> { tab.texts(css(".not-saved :is(dt, dd)")) }

test "what was typed under Edit stays when someone answers, until it's saved or signed out of" {
  signs_out = each(false, true)
  play(() => {
    ((maya, id), ann) = (posted(), joined("ann"))
    tab = maya.open_tab("/notices/{id}/edit")
    tab.type("What people need to do", "Log it every two hours.")
    tab.type("Choice 2", "Every two hours")
    _ = picks(ann, id, at_closing)
    wait(5s)
    for _ in 0..2 {
      expect tab.has_text(css("form"), "the wording is fixed")
      expect not_saved(tab)
        == ["What people need to do", "Log it every two hours.", "Choice 2", "Every two hours"]
      expect tab.texts(css(".not-saved h2")) == ["Not saved"]
      tab.reload()
    }

    if signs_out {
      for step in ["Your account", "Sign out"] { tab.click(step) }

      // A test can only list what's stored for whoever is signed in.
      sign_in_by_form(tab, "maya", "a-password")
      for area in test_tabs.TabStorageArea.all { expect tab.stored_keys(area).is_empty() }
    } else {
      tab.type("Acknowledge by (optional)", "2027-03-05")
      tab.click("Save")
      saved = maya.send(Server.posting.details(id))
      expect saved.addressing.due?.day == 5 and saved.wording == fridge_notice().wording
      expect ann.send(Server.reading.open(id)).wrong_choices == [at_closing]
    }

    tab.visit("/notices/{id}/edit")
    expect tab.is_disabled("Title") and not tab.is_visible("Not saved")
  })
}
