// What managers and admins do to other people's accounts. Each can change those of a lower rank,
// and admins can also demote or disable each other. Nobody can change their own, so an admin is
// always left.
//
// Nothing here sets a password or an address, since whoever can do that can sign in as anyone, and
// read what's private to them. People choose their own passwords, by a link that's mailed to them.
import calls { Edit }
import fields
import server/backend { After, Tx }
import server/members
import server/password_reset
import ./access
import ./account { UserName }
import ./account_mail
import ./roles { Manager, Role }
import ./state { database, State }
import ./teams

// If the role went to whoever joined first, a stranger could take over a new server. If no admin
// can sign in, a new ADMIN_EMAIL adds another, who can then disable the old ones.
pub fn add_first_admin() {
  members.add_admin_from_env_with(
    "ADMIN_EMAIL",
    "ADMIN_PASSWORD",
    database,
    Role.admin.rank(),
    (draft, admin) => { draft.state.names.insert(admin.id, "Admin") },
  )
}

pub data Person {
  key id: Text,
  name: UserName,
  email: Text,
  role: Role,
  team_id: Text?,
  team: Text,
  is_invited: Bool,
  is_disabled: Bool,
  may_change: Bool,
  may_rename: Bool,
}

pub Person is fields.Fields

export query list(manager: Manager) -> List<Person> {
  db = database.state()
  database.members().list().items.map(member => Person {
    id: member.id,
    name: account.name_of(db, member.id),
    email: member.name,
    role: roles.with_rank(member.role),
    team_id: db.team_of.get(member.id),
    team: db.team_name_of(member.id) else "",
    is_invited: member.invited,
    is_disabled: member.disabled,
    may_change: member.role < manager.role
      or (member.role == manager.role
        and manager.role >= Role.admin.rank()
        and member.id != manager.id),
    may_rename: access.may_be_renamed(member),
  })
}

// Adds a member, and mails them a link. Until they've used it, inviting them again sends a new one.
// Checking the mail settings needs a port, which a transaction can't use. So this returns `After`,
// and Invitation's `save` is the transaction.
export mutation invite(
  _: Manager,
  name: UserName,
  email: Text,
  role: Role,
  team_id: Text?,
) -> After<Invitation, ()> {
  account_mail.check_can_send()
  After(Invitation { name, email, role, team_id })
}

data Invitation { name: UserName, email: Text, role: Role, team_id: Text? }

Invitation is backend.Change {
  fn save(self, manager: Manager, edit db: State, edit tx: Tx) {
    if @role is not :staff { roles.check_may_give_roles(manager.role) }
    member = password_reset.invite(edit tx, @email, members.as_staff(manager), database)

    // `member` has the role that they had before, and a new one starts as staff.
    if @role is not :staff and @name != account.name_of(db, member.id) {
      access.check_may_be_renamed(member)
    }

    members.set_role(edit tx, member.id, @role.rank(), members.as_staff(manager), database)
    db.names.put(member.id, @name)
    teams.place(edit db, member.id, @team_id)
  }
}

// Mails a new link, and leaves their name, role and team as they are now.
export mutation invite_again(_: Manager, id: Text) -> After<NewLink, ()> {
  account_mail.check_can_send()
  After(NewLink { id })
}

data NewLink { id: Text }

NewLink is backend.Change {
  fn save(self, manager: Manager, edit _db: State, edit tx: Tx) {
    member = tx.members.get(@id) else fail calls.not_found("That invitation has been withdrawn.")
    _ = password_reset.invite(edit tx, member.name, members.as_staff(manager), database)
  }
}

// Removes someone who hasn't accepted, which ends their link and frees their address.
export mutation withdraw(manager: Manager, edit db: State, edit tx: Tx, id: Text) {
  members.withdraw_invitation(edit tx, id, members.as_staff(manager), database)
  db.names.remove(id)
  db.team_of.remove(id)
}

// Corrects the name of a member of staff, whether they've joined or not.
export mutation rename(
  _: Manager,
  edit db: State,
  edit tx: Tx,
  id: Text,
  change: Edit<UserName>,
) -> UserName {
  claim if succeeds {
    tx.members.get(id) is some(renamed) and renamed.role < Role.manager.rank()
  }

  claim if succeeds { db.names.row(id) == result }

  // It leaves their answers, their team and their sign-in alone, and everyone else's name.
  claim identical(db, State { ..old db, names: db.names }) and identical(tx.members, old tx.members)
  claim db.names.differs_only_at((old db).names, id)

  member = tx.members.get(id) else fail calls.not_found("That person has been removed.")
  access.check_may_be_renamed(member)
  name = change.over(account.name_of(db, id))
  db.names.put(id, name)
  name
}

export mutation set_role(manager: Manager, edit _db: State, edit tx: Tx, id: Text, role: Role) {
  roles.check_may_give_roles(manager.role)
  members.set_role(edit tx, id, role.rank(), members.as_staff(manager), database)
}

// For someone who has left. They're signed out and can't sign in, and their rows stay.
export mutation set_disabled(
  manager: Manager,
  edit _db: State,
  edit tx: Tx,
  id: Text,
  is_disabled: Bool,
) {
  if is_disabled {
    members.disable(edit tx, id, members.as_staff(manager), database)
  } else {
    members.enable(edit tx, id, members.as_staff(manager), database)
  }
}
