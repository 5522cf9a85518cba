import tasks
import test_tabs { css, open_tab }
import server/scenarios { TestClient, anonymous, checkpoint, wait }
import ./account { address_of, mailed_code, signed_in }
import ./discussion { asks }
import ./fixtures { every_four_hours, new_manager, picks, posted }
import ./main { play }
import ./people
import ./reset
import ./roles { Role }
import ./teams
import ./roster

// Returns someone whom the admin has invited, and their account's id.
pub fn invited(name: Str, role: Role = :staff) -> (TestClient, Text) {
  (admin, since) = (signed_in("admin"), checkpoint())
  admin.send(Server.people.invite(name, address_of(name), role, none))
  anonymous().send(Server.reset.set_password(mailed_code(name, since), "a-password"))
  (signed_in(name), id_of(admin, name))
}

pub fn id_of(manager: TestClient, name: Str) -> Text {
  everyone = manager.send(Server.people.list())
  copy (everyone.first_where(it => it.email == address_of(name)) else panic("not listed")).id
}

test "an admin invites someone as a manager, demotes them, and disables them"
    with scenarios, test_tabs {
  play(() => {
    (office, since) = (signed_in("admin").open_tab("/account"), checkpoint())
    office.click("People")
    office.click("Invite someone")
    office.type("Their name", "ann")
    office.type("Their email", "ann@example.com")
    office.type("Their role", "manager")
    office.click("Invite")
    anonymous().send(Server.reset.set_password(mailed_code("ann", since), "a-password"))

    ann = signed_in("ann")
    expect ann.send(Server.people.list()).size == 2
    for step in ["Manage ann", "Make staff", "Change role"] { office.click(step) }
    expect ann.send(Server.people.list()) fails e and e.kind is :forbidden
    for step in ["Manage ann", "Disable"] { office.click(step) }
    expect ann.send(Server.people.list()) fails e and e.kind is :signed_out
  })
}

test "managers can't give a role, or change their equals or an admin" with scenarios {
  play(() => {
    ((ann, _), _) = (invited("ann", :manager), invited("bo", :manager))
    inviting = Server.people.invite("cy", "cy@example.com", :manager, none)
    expect ann.send(inviting) fails e and e.kind is :forbidden
    for person in ann.send(Server.people.list()) {
      expect ann.send(Server.people.set_disabled(person.id, true)) fails e and e.kind is :forbidden
    }
  })
}

test "an admin can disable another, even the first, but not themselves" with scenarios {
  play(() => {
    ((ann, ann_id), first) = (invited("ann", :admin), signed_in("admin"))
    ann.send(Server.people.set_disabled(id_of(ann, "admin"), true))
    expect first.send(Server.people.list()) fails e and e.kind is :signed_out
    expect ann.send(Server.people.set_disabled(ann_id, true)) fails e and e.kind is :forbidden
  })
}

test "a manager makes a team, invites someone into it, and undoes it all"
    with scenarios, test_tabs {
  play(() => {
    office = invited("maya", :manager).0.open_tab("/people")
    office.type("New team", "Kichen")
    for step in ["Add team", "Rename Kichen"] { office.click(step) }
    office.type("Team name", "Kitchen")
    for step in ["Save", "Invite someone"] { office.click(step) }
    office.type("Their name", "ann")
    office.type("Their email", "ann@example.com")
    office.type("Their team", "Kitchen")
    for step in ["Invite", "Manage ann", "Invite again"] { office.click(step) }
    expect office.is_visible("Invited") and office.texts(css(".teams small")) == ["1 person"]

    office.type("ann's team", "No team")
    for step in ["Remove Kitchen", "Manage ann", "Withdraw invitation"] { office.click(step) }
    expect office.count(css(".teams li")) == 0 and not office.has_text(css("table"), "ann@")
  })
}

test "a late Invite again doesn't give back a role that was taken away" with scenarios, test_tabs {
  play(() => {
    admin = signed_in("admin")
    admin.send(Server.people.invite("ann", address_of("ann"), :manager, none))
    office = invited("ines", :admin).0.open_tab("/people")
    office.set_network(:late_request(5s))
    for step in ["Manage ann", "Invite again"] { office.click(step) }
    admin.send(Server.people.set_role(id_of(admin, "ann"), :staff))
    wait(20s)
    expect admin.send(Server.people.list()).first_where(it => it.name == "ann")?.role == :staff
  })
}

// What an admin can do to an invitation while it's on a colleague's screen.
type Event = nothing | renamed | moved | promoted | disabled | withdrawn

test "Invite again sends a link, and changes nothing on the list of people"
    with scenarios, test_tabs {
  event = each(Event.all)
  play(() => {
    admin = signed_in("admin")
    admin.send(Server.people.invite("ann", address_of("ann"), :staff, none))
    (id, office) = (id_of(admin, "ann"), invited("ines", :admin).0.open_tab("/people"))
    office.set_network(:late_request(10s))
    for step in ["Manage ann", "Invite again"] { office.click(step) }
    match event {
      :nothing => {}
      :renamed => admin.send(Server.people.invite("Anne", address_of("ann"), :staff, none))
      :moved => admin.send(Server.teams.assign(id, admin.send(Server.teams.add("Bar"))))
      :promoted => admin.send(Server.people.set_role(id, :manager))
      :disabled => admin.send(Server.people.set_disabled(id, true))
      :withdrawn => admin.send(Server.people.withdraw(id))
    }

    wait(5s)
    (before, since) = (admin.send(Server.people.list()), checkpoint())
    wait(30s)
    expect admin.send(Server.people.list()) == before
    if event is :disabled | :withdrawn {
      expect since.outgoing_calls("MAIL").is_empty()
    } else {
      anonymous().send(Server.reset.set_password(mailed_code("ann", since), "a-password"))
    }
  })
}

test "a manager can't send a new link to someone who has joined, or who outranks them"
    with scenarios {
  play(() => {
    (admin, (maya, _), (_, ann_id)) =
      (signed_in("admin"), invited("maya", :manager), invited("ann"))
    admin.send(Server.people.invite("ines", address_of("ines"), :admin, none))
    expect maya.post_call(Server.people.invite_again(ann_id)).status() == 409
    expect maya.send(Server.people.invite_again(id_of(admin, "ines"))) fails e
      and e.kind is :forbidden
  })
}

fn listed(manager: TestClient, id: Str) -> Person {
  copy manager.send(Server.people.list()).first_where(it => it.id == id) else panic("not listed")
}

test "a manager renames one of two Sams, who keeps their answer, question, team and sign-in"
    with scenarios {
  play(() => {
    ((maya, id), (sam, sam_id)) = (posted(), invited("Sam"))
    maya.send(Server.people.invite("Sam", "other.sam@example.com", :staff, none))
    maya.send(Server.teams.assign(sam_id, maya.send(Server.teams.add("Kitchen"))))
    _ = (picks(sam, id, every_four_hours), asks(sam, id, "The freezer too?"))
    before = listed(maya, sam_id)

    _ = maya.send(Server.people.rename(sam_id, Edit.of("Sam", "Sam Okoro")))
    found = maya.send(Server.roster.of(id))
    expect found.acknowledged.map(it => it.name) == ["Sam Okoro"]
    expect found.outstanding.map(it => it.name) == ["Sam"]
    expect maya.send(Server.discussion.of(id)).threads.map(it => it.asked.writer) == ["Sam Okoro"]
    expect listed(maya, sam_id) == Person { ..before, name: "Sam Okoro" }
    for session in [sam, signed_in("Sam")] {
      expect session.send(Server.account.me()).name == "Sam Okoro"
    }
  })
}

test "a name is corrected under People, within the usual limits, whether they've joined or not"
    with scenarios, test_tabs {
  play(() => {
    maya = new_manager("maya")
    if each(true, false) {
      _ = invited("Sma")
    } else {
      maya.send(Server.people.invite("Sma", "sam@example.com", :staff, none))
    }

    office = maya.open_tab("/people")
    for step in ["Manage Sma", "Rename"] { office.click(step) }
    expect office.value("Their name") == "Sma"
    for name in ["  ", "s".repeat(101)] {
      office.type("Their name", name)
      office.click("Save name")
      expect office.is_visible("Enter a name of up to 100 characters.")
    }

    office.type("Their name", "Sam")
    office.click("Save name")
    expect office.count(css("dialog")) == 0 and office.is_visible("Manage Sam")
  })
}

test "staff can't rename anyone, and nobody can rename a manager or an admin"
    with scenarios, test_tabs {
  play(() => {
    (admin, maya, (sam, _)) = (signed_in("admin"), new_manager("maya"), invited("sam"))
    _ = (invited("bo"), new_manager("omar"))
    admin.send(Server.people.invite("pat", address_of("pat"), :manager, none))
    everyone = admin.send(Server.people.list())
    for person in everyone {
      renaming = Server.people.rename(person.id, Edit.of(person.name, "Sam Okoro"))
      expect sam.send(renaming) fails e and e.kind is :forbidden
      if person.role is :staff { continue }
      for manager in [maya, admin] {
        expect manager.send(renaming) fails e and e.kind is :forbidden
      }
    }

    expect admin.send(Server.people.list()) == everyone
    office = admin.open_tab("/people")
    office.click("Manage omar")
    expect office.texts(css("[role=menuitem]")) == ["Make staff", "Make admin", "Disable"]
  })
}

test "a late rename is refused once they've been promoted or withdrawn" with scenarios {
  play(() => {
    (admin, maya) = (signed_in("admin"), new_manager("maya"))
    maya.send(Server.people.invite("sam", address_of("sam"), :staff, none))
    id = id_of(maya, "sam")
    late = Server.people.rename(id, Edit.of("sam", "Sam Okoro"))
    admin.send(Server.people.set_role(id, :manager))
    expect maya.send(late) fails e and e.kind is :forbidden
    admin.send(Server.people.withdraw(id))
    expect maya.send(late) fails e and e.kind is :not_found
  })
}

test "when two managers rename someone at once, just one is saved" with scenarios {
  play(() => {
    (managers, (sam, id)) = ([new_manager("maya"), new_manager("omar")], invited("sam"))
    names: List<UserName> = ["Sam Okoro", "Sam Reyes"]
    replies = simulate(only: [], () => tasks.map_index(2, i => {
      managers[i].post_call(Server.people.rename(id, Edit.of("sam", names[i])))
    }))

    saved = sam.send(Server.account.me()).name
    expect names.has(saved)
    for i, reply in replies { expect (reply.status() == 200) == (saved == names[i]) }
  })
}

test "a second invitation can't change the name of someone who stays a manager or an admin"
    with scenarios {
  (first_role, second_role, name) = (each(Role.all), each(Role.all), each("pat", "Pat Doyle"))
  play(() => {
    admin = signed_in("admin")
    admin.send(Server.people.invite("pat", address_of("pat"), first_role, none))
    (id, again) =
      (id_of(admin, "pat"), Server.people.invite(name, address_of("pat"), second_role, none))
    before = listed(admin, id)
    if name == "pat" or first_role is :staff or second_role is :staff {
      admin.send(again)
      expect listed(admin, id)
        == Person { ..before, name, role: second_role, may_rename: second_role is :staff }
    } else {
      expect admin.send(again) fails e and e.kind is :forbidden
      expect listed(admin, id) == before
    }
  })
}
