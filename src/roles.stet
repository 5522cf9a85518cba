// Each account has one role, which is saved as its rank (`user.role`).
import calls
import server/backend

pub table Role | title: Str | summary: Str {
  staff        | "Staff"    | "Staff read notices, and answer their questions."
  manager      | "Manager"  | "Managers post notices, and can see every right choice."
  admin        | "Admin"    | "Admins are managers who can demote or disable anyone, including you."
}

// An export that takes this in place of `User` refuses anyone below a manager. The library's name
// for such a caller is Staff, which would mean the opposite here.
pub type Manager = backend.Staff

// The gap is for roles that are added later, since a saved rank can't change its meaning.
pub table Role.rank(self) -> Int {
  :staff   => 0
  :manager => 1
  :admin   => 5
}

pub fn with_rank(rank: Int) -> Role {
  Role.all.filter(role => role.rank() <= rank).max_by(role => role.rank()) else :staff
}

// An admin is a manager too.
pub fn is_manager(rank: Int) -> Bool { rank >= Role.manager.rank() }

pub fn is_admin(rank: Int) -> Bool { rank >= Role.admin.rank() }

// The rules and the code both call those, so only this claim would notice a mistake in them.
claim every role: Role {
  is_manager(role.rank()) == (role is not :staff) and is_admin(role.rank()) == (role is :admin)
}

pub fn check_may_give_roles(rank: Int) {
  if not is_admin(rank) {
    fail calls.forbidden("Only an admin can give someone a role.")
  }
}
