// Other people's accounts. A safety officer looks after the miners', and an admin after everyone's.
// Nobody can change their own, so an admin is always left.
//
// Few miners have email, so a person is handed a slip with a code on it, and uses that to choose
// their own password.
import calls
import server/backend { ShownOnce, Staff, Tx }
import server/members
import server/password_reset
import ./access
import ./account
import ./roles
import ./roles { Role }
import ./state { database, State }

pub type FullName = state.FullName

// If the role went to whoever came first, a stranger could take over a new server. If no admin can
// sign in, a new ADMIN_USERNAME adds another, who can then disable the old ones.
pub fn add_first_admin() {
  members.add_admin_from_env_with(
    "ADMIN_USERNAME",
    "ADMIN_PASSWORD",
    database,
    Role.admin.rank(),
    (draft, admin) => { draft.state.names.insert(admin.id, "Admin") },
  )
}

pub data Person {
  key id: Text,
  name: Text,
  username: Text,
  role: Role,
  is_invited: Bool,
  is_disabled: Bool,
  may_change: Bool,
}

export query list(staff: Staff) -> List<Person> {
  database.members().list().items.map(member => Person {
    id: member.id,
    name: account.name_of(database.state(), member.id),
    username: member.name,
    role: roles.with_rank(member.role),
    is_invited: member.invited,
    is_disabled: member.disabled,
    may_change: access.may_manage(staff, member),
  })
}

// Adds someone, and returns the code for their slip.
export mutation add(
  staff: Staff,
  edit db: State,
  edit tx: Tx,
  name: FullName,
  username: Text,
  role: Role,
) -> ShownOnce {
  access.permit(staff.role, access.action_to_manage(role))
  if tx.members.any_by_name(username.trim()) is not none {
    fail calls.invalid("Someone already signs in as {username.trim()}.", field: "username")
  }

  permission = members.as_staff(staff)
  (member, code) = password_reset.invite_by_hand(edit tx, username.trim(), permission, database)
  members.set_role(edit tx, member.id, role.rank(), permission, database)
  db.names.put(member.id, name)
  backend.show_once(code)
}

// For someone who has lost their slip or their password. The old one stops working.
export mutation new_slip(staff: Staff, edit _db: State, edit tx: Tx, id: Text) -> ShownOnce {
  member = access.member_to_manage(staff, tx, id)
  permission = members.as_staff(staff)
  if not member.invited {
    members.set_password(edit tx, id, members.no_password(), permission, database)
  }

  (_, code) = password_reset.invite_by_hand(edit tx, member.name, permission, database)
  backend.show_once(code)
}

// Removes someone who has never used their slip, which frees their username.
export mutation withdraw(staff: Staff, edit db: State, edit tx: Tx, id: Text) {
  _ = access.member_to_manage(staff, tx, id)
  members.withdraw_invitation(edit tx, id, members.as_staff(staff), database)
  db.names.remove(id)
}

export mutation set_role(staff: Staff, edit _db: State, edit tx: Tx, id: Text, role: Role) {
  access.permit(staff.role, :give_roles)
  _ = access.member_to_manage(staff, tx, id)
  members.set_role(edit tx, id, role.rank(), members.as_staff(staff), database)
}

// For someone who has left. They're signed out and can't sign in, and their rows stay.
export mutation set_disabled(
  staff: Staff,
  edit _db: State,
  edit tx: Tx,
  id: Text,
  is_disabled: Bool,
) {
  _ = access.member_to_manage(staff, tx, id)
  if is_disabled {
    members.disable(edit tx, id, members.as_staff(staff), database)
  } else {
    members.enable(edit tx, id, members.as_staff(staff), database)
  }
}
