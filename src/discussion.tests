import test_tabs { css }
import server/scenarios { TestClient, becomes_true, wait }
import ./account { joined }
import ./fixtures { at_closing, every_four_hours, new_manager, picks, posted }
import ./main { play }
import ./upkeep
import ./posting
import ./sharing

with scenarios, test_tabs

// Returns the new comment's id.
pub fn asks(person: TestClient, id: Str, text: Message) -> Text {
  person.send(Server.discussion.ask(id, text))
  person.send(Server.discussion.of(id)).threads.last()?.id else panic("it was just added")
}

// Adds a reply or corrects it, from a screen that's up to date.
pub fn replies(manager: TestClient, id: Str, comment_id: Str, text: Message) {
  threads = manager.send(Server.discussion.of(id)).threads
  thread = threads.first_where(it => it.id == comment_id) else panic("it's been removed")
  change = Edit<Message?>.of(thread.reply?.text, some(text))
  _ = manager.send(Server.discussion.reply(id, comment_id, Seen.of(thread.is_shared), change))
}

test "staff ask underneath, and a manager replies" {
  play(() => {
    (maya, id) = posted()
    phone = joined("ann").open_tab("/notices/{id}")
    phone.type("Not sure about something?", "The freezer too?")
    phone.click("Ask")
    expect phone.is_visible("Waiting for a reply") and not phone.is_visible("Reply to ann")

    office = maya.open_tab("/notices/{id}")
    office.click("Reply to ann")
    office.type("Your reply", "No.")
    office.click("Send reply")
    office.click("Edit reply to ann")
    office.type("Your reply", "Yes.")
    office.click("Send reply")
    expect becomes_true(5s, () => phone.texts(css(".thread p")) == ["The freezer too?", "Yes."])
  })
}

test "a colleague's comment is held back until you're right, or a manager shares it" {
  play(() => {
    ((maya, id), bo) = (posted(), joined("bo"))
    _ = asks(joined("ann"), id, "Is it the second one?")
    _ = picks(bo, id, at_closing)
    phone = bo.open_tab("/notices/{id}")
    expect phone.count(css(".thread")) == 0 and phone.has_text(css(".held-back"), "1 question from")

    if each(true, false) {
      _ = picks(bo, id, every_four_hours)
    } else {
      maya.open_tab("/notices/{id}").click("Show to all")
    }

    expect becomes_true(5s, () => phone.texts(css(".thread p")) == ["Is it the second one?"])
  })
}

test "staff can't reply or share, and can only remove their own comment before its reply" {
  play(() => {
    ((maya, id), ann, bo) = (posted(), joined("ann"), joined("bo"))
    (first, second) = (asks(ann, id, "Why?"), asks(ann, id, "When?"))
    replying = Server.discussion.reply(id, first, Seen.of(false), Edit.of(none, some("Because.")))
    removing = Server.discussion.remove(id, first, Seen.of(none))
    expect ann.send(replying) fails e and e.kind is :forbidden
    expect ann.send(Server.sharing.set_shared(first, id, Seen.of(none), true)) fails e
      and e.kind is :forbidden
    expect bo.send(removing) fails e and e.kind is :not_found
    _ = picks(bo, id, every_four_hours)
    expect bo.send(removing) fails e and e.kind is :forbidden

    _ = maya.send(replying)
    expect ann.send(removing) fails e and e.kind is :forbidden
    ann.send(Server.discussion.remove(id, second, Seen.of(none)))
    office = maya.open_tab("/notices/{id}")
    office.click("Remove what ann asked")
    office.click("Remove it")
    expect office.is_visible("Nobody has asked anything.")
  })
}

test "a manager can't overwrite or remove a reply that they haven't seen" {
  play(() => {
    ((maya, id), omar) = (posted(), new_manager("omar"))
    asked = asks(joined("ann"), id, "The freezer too?")
    _ = maya.send(Server.discussion.reply(id, asked, Seen.of(false), Edit.of(none, some("Yes."))))
    expect omar.send(
      Server.discussion.reply(id, asked, Seen.of(false), Edit.of(none, some("No.")))
    ) fails e and e.code == "changed_elsewhere"
    expect omar.send(Server.discussion.remove(id, asked, Seen.of(none))) fails e
      and e.code == "changed_elsewhere"
  })
}

test "only staff ask, and only while the notice is on the board" {
  play(() => {
    (maya, id) = posted()
    expect asks(maya, id, "Why?") fails e and e.kind is :forbidden
    maya.send(Server.upkeep.set_archived(id, true))
    expect asks(joined("ann"), id, "Why?") fails e and e.message.contains("archived")
  })
}

test "one person who keeps asking can't swamp a notice" {
  play(() => {
    ((maya, id), ann) = (posted(), joined("ann"))
    longest = Message.of("🙋".repeat(2_000)) else panic("that's just short enough")
    for _ in 0..50 { _ = ann.post_call(Server.discussion.ask(id, longest)) }
    sent = maya.post_call(Server.discussion.of(id))
    expect sent.status() == 200 and sent.body.size < 100_000
  })
}

test "the limit on asking counts only your own comments that are waiting on that notice" {
  play(() => {
    ((maya, id), ann) = (posted(), joined("ann"))
    asked = List.filled_by(10, _ => asks(ann, id, "Why?"))
    expect asks(ann, id, "When?") fails e and e.message.contains("10 questions waiting")
    _ = asks(joined("bo"), id, "When?")
    _ = asks(ann, maya.send(Server.posting.post(fixtures.fridge_notice())), "When?")

    ann.send(Server.discussion.remove(id, asked[0], Seen.of(none)))
    for _ in 0..20 {
      latest = asks(ann, id, "And then?")
      _ = maya.send(
        Server.discussion.reply(id, latest, Seen.of(false), Edit.of(none, some("Log it.")))
      )
    }
  })
}

test "a reply that was written for one person isn't shown to all by a colleague's switch" {
  play(() => {
    ((maya, id), omar, bo) = (posted(), new_manager("omar"), joined("bo"))
    _ = asks(joined("ann"), id, "Why so often?")
    office = omar.open_tab("/notices/{id}")
    office.click("Reply to ann")
    office.type("Your reply", "The law says every four hours.")
    maya.open_tab("/notices/{id}").click("Show to all")
    wait(10s)
    office.click("Send reply")
    expect bo.send(Server.discussion.of(id)).threads[0].reply is none
    expect office.value("Your reply") == "The law says every four hours."

    expect office.has_text(css(".thread"), "staff will read your reply before they answer")
    office.type("Your reply", "It's the law.")
    office.click("Send reply")
    expect bo.send(Server.discussion.of(id)).threads[0].reply?.text == "It's the law."
  })
}

test "colleagues only get a reply that a manager has seen along with Show to all" {
  (is_correction, late) = (each(false, true), each("sharing", "replying"))
  play(() => {
    ((maya, id), omar, bo) = (posted(), new_manager("omar"), joined("bo"))
    _ = asks(joined("ann"), id, "Why so often?")
    replying = omar.open_tab("/notices/{id}")
    replying.click("Reply to ann")
    if is_correction {
      replying.type("Your reply", "It's the law.")
      for step in ["Send reply", "Edit reply to ann"] { replying.click(step) }
    }

    replying.type("Your reply", "The law says every four hours.")
    sharing = maya.open_tab("/notices/{id}")
    if late == "sharing" {
      sharing.set_network(:late_request(5s))
    } else {
      replying.set_network(:late_request(5s))
    }

    sharing.click("Show to all")
    replying.click("Send reply")
    wait(20s)
    expect not bo.post_call(Server.discussion.of(id)).contains("four hours")

    // Whichever came first is saved.
    thread = copy maya.send(Server.discussion.of(id)).threads[0]
    expect thread.is_shared == (late == "replying")
    expect (thread.reply?.text == "The law says every four hours.") == (late == "sharing")
  })
}

test "a manager can share their own reply at once, and hide one that has changed" {
  play(() => {
    ((maya, id), omar, bo) = (posted(), new_manager("omar"), joined("bo"))
    (asked, office) = (asks(joined("ann"), id, "Why?"), maya.open_tab("/notices/{id}"))
    office.click("Reply to ann")
    office.type("Your reply", "Law.")
    for step in ["Send reply", "Show to all"] { office.click(step) }
    expect bo.send(Server.discussion.of(id)).held_back == 0

    correction = Edit<Message?>.of(some("Law."), some("It's the second."))
    _ = omar.send(Server.discussion.reply(id, asked, Seen.of(true), correction))
    wait(each(0s, 5s))
    office.click("Show to all")
    expect bo.send(Server.discussion.of(id)).held_back == 1
  })
}

test "a private reply stays private when its notice is archived and put back" {
  play(() => {
    ((maya, id), bo) = (posted(), joined("bo"))
    asked = asks(joined("ann"), id, "Is it the second one?")
    expect bo.send(Server.discussion.of(id)) == Discussion { threads: [], held_back: 1 }
    replies(maya, id, asked, "It's every four hours")
    expect bo.send(Server.discussion.of(id)) == Discussion { threads: [], held_back: 1 }
    for is_archived in [true, false] {
      maya.send(Server.upkeep.set_archived(id, is_archived))
      expect bo.send(Server.discussion.of(id)) == Discussion { threads: [], held_back: 1 }
    }
  })
}
