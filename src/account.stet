// Signing in, and a user's own account. People join by invitation, in people.stet.
import calls { Edit }
import server/backend { Password, Session, User }
import ./roles { Manager }
import ./state { database, State }

pub type UserName = state.UserName

pub fn name_of(db: State, user_id: Str) -> UserName { db.names.get(user_id) else "Someone" }

pub data Me { name: UserName, is_manager: Bool, is_admin: Bool }

export query me(user: User, db: State) -> Me {
  Me {
    name: name_of(db, user.id),
    is_manager: roles.is_manager(user.role),
    is_admin: roles.is_admin(user.role),
  }
}

// Staff can't change their own name, so that none can appear on a roster as another.
export mutation rename(manager: Manager, edit db: State, change: Edit<UserName>) -> UserName {
  name = change.over(name_of(db, manager.id))
  db.names.put(manager.id, name)
  name
}

// Lets the sign-in form tell whoever started a new server why they can't get in.
export query has_no_accounts(db: State) -> Bool by anyone { db.names.size() == 0 }

export mutation sign_in(edit session: Session, email: Text, password: Password) by anyone {
  safe to repeat

  backend.sign_in(edit session, email, password, database)
}

export mutation change_password(
  edit session: Session,
  user: User,
  old_password: Password,
  new_password: Password,
) {
  backend.change_password(edit session, user, old_password, new_password, database, (_, _) => {})
}
