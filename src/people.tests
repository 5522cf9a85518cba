import test_tabs { css, open_tab }
import server/scenarios { TestClient, anonymous, checkpoint, wait }
import ./account { address_of, mailed_code, signed_in }
import ./main { play }
import ./people
import ./reset
import ./roles { Role }
import ./teams

// Returns someone whom the admin has invited, and their account's id.
pub fn invited(name: Str, role: Role = :staff) -> (TestClient, Text) {
  (admin, since) = (signed_in("admin"), checkpoint())
  admin.send(Server.people.invite(name, address_of(name), role, none))
  anonymous().send(Server.reset.set_password(mailed_code(name, since), "a-password"))
  (signed_in(name), id_of(admin, name))
}

fn id_of(manager: TestClient, name: Str) -> Text {
  everyone = manager.send(Server.people.list())
  copy (everyone.first_where(it => it.email == address_of(name)) else panic("not listed")).id
}

test "an admin invites someone as a manager, demotes them, and disables them"
    with scenarios, test_tabs {
  play(() => {
    (office, since) = (signed_in("admin").open_tab("/account"), checkpoint())
    office.click("People")
    office.click("Invite someone")
    office.type("Their name", "ann")
    office.type("Their email", "ann@example.com")
    office.type("Their role", "manager")
    office.click("Invite")
    anonymous().send(Server.reset.set_password(mailed_code("ann", since), "a-password"))

    ann = signed_in("ann")
    expect ann.send(Server.people.list()).size == 2
    for step in ["Manage ann", "Make staff", "Change role"] { office.click(step) }
    expect ann.send(Server.people.list()) fails e and e.kind is :forbidden
    for step in ["Manage ann", "Disable"] { office.click(step) }
    expect ann.send(Server.people.list()) fails e and e.kind is :signed_out
  })
}

test "managers can't give a role, or change their equals or an admin" with scenarios {
  play(() => {
    ((ann, _), _) = (invited("ann", :manager), invited("bo", :manager))
    inviting = Server.people.invite("cy", "cy@example.com", :manager, none)
    expect ann.send(inviting) fails e and e.kind is :forbidden
    for person in ann.send(Server.people.list()) {
      expect ann.send(Server.people.set_disabled(person.id, true)) fails e and e.kind is :forbidden
    }
  })
}

test "an admin can disable another, even the first, but not themselves" with scenarios {
  play(() => {
    ((ann, ann_id), first) = (invited("ann", :admin), signed_in("admin"))
    ann.send(Server.people.set_disabled(id_of(ann, "admin"), true))
    expect first.send(Server.people.list()) fails e and e.kind is :signed_out
    expect ann.send(Server.people.set_disabled(ann_id, true)) fails e and e.kind is :forbidden
  })
}

test "a manager makes a team, invites someone into it, and undoes it all"
    with scenarios, test_tabs {
  play(() => {
    office = invited("maya", :manager).0.open_tab("/people")
    office.type("New team", "Kichen")
    for step in ["Add team", "Rename Kichen"] { office.click(step) }
    office.type("Team name", "Kitchen")
    for step in ["Save", "Invite someone"] { office.click(step) }
    office.type("Their name", "ann")
    office.type("Their email", "ann@example.com")
    office.type("Their team", "Kitchen")
    for step in ["Invite", "Manage ann", "Invite again"] { office.click(step) }
    expect office.is_visible("Invited") and office.texts(css(".teams small")) == ["1 person"]

    office.type("ann's team", "No team")
    for step in ["Remove Kitchen", "Manage ann", "Withdraw invitation"] { office.click(step) }
    expect office.count(css(".teams li")) == 0 and not office.has_text(css("table"), "ann@")
  })
}

test "a late Invite again doesn't give back a role that was taken away" with scenarios, test_tabs {
  play(() => {
    admin = signed_in("admin")
    admin.send(Server.people.invite("ann", address_of("ann"), :manager, none))
    office = invited("ines", :admin).0.open_tab("/people")
    office.set_network(:late_request(5s))
    for step in ["Manage ann", "Invite again"] { office.click(step) }
    admin.send(Server.people.set_role(id_of(admin, "ann"), :staff))
    wait(20s)
    expect admin.send(Server.people.list()).first_where(it => it.name == "ann")?.role == :staff
  })
}

// What an admin can do to an invitation while it's on a colleague's screen.
type Event = nothing | renamed | moved | promoted | disabled | withdrawn

test "Invite again sends a link, and changes nothing on the list of people"
    with scenarios, test_tabs {
  event = each(Event.all)
  play(() => {
    admin = signed_in("admin")
    admin.send(Server.people.invite("ann", address_of("ann"), :staff, none))
    (id, office) = (id_of(admin, "ann"), invited("ines", :admin).0.open_tab("/people"))
    office.set_network(:late_request(10s))
    for step in ["Manage ann", "Invite again"] { office.click(step) }
    match event {
      :nothing => {}
      :renamed => admin.send(Server.people.invite("Anne", address_of("ann"), :staff, none))
      :moved => admin.send(Server.teams.assign(id, admin.send(Server.teams.add("Bar"))))
      :promoted => admin.send(Server.people.set_role(id, :manager))
      :disabled => admin.send(Server.people.set_disabled(id, true))
      :withdrawn => admin.send(Server.people.withdraw(id))
    }

    wait(5s)
    (before, since) = (admin.send(Server.people.list()), checkpoint())
    wait(30s)
    expect admin.send(Server.people.list()) == before
    if event is :disabled | :withdrawn {
      expect since.outgoing_calls("MAIL").is_empty()
    } else {
      anonymous().send(Server.reset.set_password(mailed_code("ann", since), "a-password"))
    }
  })
}

test "a manager can't send a new link to someone who has joined, or who outranks them"
    with scenarios {
  play(() => {
    (admin, (maya, _), (_, ann_id)) =
      (signed_in("admin"), invited("maya", :manager), invited("ann"))
    admin.send(Server.people.invite("ines", address_of("ines"), :admin, none))
    expect maya.post_call(Server.people.invite_again(ann_id)).status() == 409
    expect maya.send(Server.people.invite_again(id_of(admin, "ines"))) fails e
      and e.kind is :forbidden
  })
}
