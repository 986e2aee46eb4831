// Other people's accounts. A safety officer looks after the miners', and an admin after everyone's.
// Nobody can change their own, so an admin is always left.
//
// Few miners have email, so a person is handed a slip with a code on it, and uses that to choose
// their own password.
import calls { Edit }
import fields
import server/backend { ShownOnce, Staff, Tx }
import server/members { Member }
import server/password_reset
import ./access
import ./account
import ./areas
import ./facts
import ./roles
import ./roles { Role }
import ./state { database, Posting, State }
import ./waits

pub type FullName = state.FullName

// If the role went to whoever came first, a stranger could take over a new server. If no admin can
// sign in, a new ADMIN_USERNAME adds another, who can then disable the old ones.
pub fn add_first_admin() {
  members.add_admin_from_env_with(
    "ADMIN_USERNAME",
    "ADMIN_PASSWORD",
    database,
    Role.admin.rank(),
    (draft, admin) => {
      if draft.tx.role != Role.admin.rank() { panic("this is the admin's own change") }
      draft.state.names.insert(admin.id, "Admin")
    },
  )
}

// Only a miner has an area.
pub data Details { name: FullName, role: Role, area_id: Text? = none }

pub type Status = active | invited | disabled

pub data Person {
  key id: Text,
  username: Text,
  details: Details,
  area: Text,
  status: Status,
  may_change: Bool,
  is_unused: Bool,
}

pub Person is fields.Fields

fn details_of(db: State, member: Member) -> Details {
  Details {
    name: db.names.get(member.id) else panic("every account is added with a name"),
    role: roles.with_rank(member.role),
    area_id: db.postings.get(member.id)?.area_id,
  }
}

pub fn is_unused(db: State, member: Member) -> Bool {
  member.invited and not db.used_before.has(member.id)
}

export query list(staff: Staff) -> List<Person> {
  db = database.state()
  database.members().list().items.map(member => Person {
    id: member.id,
    username: member.name,
    details: details_of(db, member),
    area: areas.workplace_of(db, member.id) else "",
    status: if member.disabled { :disabled } else if member.invited { :invited } else { :active },
    may_change: access.may_manage(staff, member),
    is_unused: is_unused(db, member),
  })
}

// Adds someone, and returns the code for their slip.
export mutation add(
  staff: Staff,
  edit db: State,
  edit tx: Tx,
  username: Text,
  details: Details,
) -> ShownOnce {
  access.permit(staff.role, access.action_to_manage(details.role))
  if tx.members.any_by_name(username.trim()) is not none {
    fail calls.invalid("Someone already signs in as {username.trim()}.", field: "username")
  }

  permission = members.as_staff(staff)
  (member, code) = password_reset.invite_by_hand(edit tx, username.trim(), permission, database)
  members.set_role(edit tx, member.id, details.role.rank(), permission, database)
  db.names.put(member.id, details.name)
  post(edit db, member.id, if details.role is :miner { details.area_id } else { none })
  waits.record(edit db, edit tx, member.id, :added)
  backend.show_once(code)
}

export mutation update(
  staff: Staff,
  edit db: State,
  edit tx: Tx,
  id: Text,
  change: Edit<Details>,
) -> Details {
  member = access.member_to_manage(staff, tx, id)
  var details = change.over(details_of(db, member))
  if details.role != roles.with_rank(member.role) {
    access.permit(staff.role, :give_roles)
    if access.officer_may_hold_slip(member) {
      fail calls.invalid(
        "They haven't used their slip, and an officer may have a copy. Change their role once they tell you that they've signed in."
      )
    }

    members.set_role(edit tx, id, details.role.rank(), members.as_staff(staff), database)

    // The response to each prediction has its figures.
    if access.allows(member.role, :predict) { account.forget_saves(edit tx, id) }
  }

  if details.role is not :miner { details.area_id = none }
  if details.area_id is not none { check_enabled(member) }
  db.names.put(id, details.name)
  relocate(edit db, edit tx, id, details.area_id)
  details
}

// Moves several miners at once, as when a crew goes on to a new face.
export mutation move(staff: Staff, edit db: State, edit tx: Tx, ids: List<Text>, area_id: Text) {
  for id in ids {
    // Nobody's wait has ended, or lost an officer's name.
    invariant every miner_id: Text {
      if (old db).waits.row(miner_id) is some(was) {
        db.waits.row(miner_id) is not none
          and every change in was.changes { facts.waits_after(db, miner_id, change.officer_id) }
      }
    }

    member = access.member_to_manage(staff, tx, id)
    if roles.with_rank(member.role) is not :miner or member.disabled {
      fail calls.invalid("{account.name_of(db, id)} isn't a working miner, so nobody was moved.")
    }

    relocate(edit db, edit tx, id, area_id)
  }
}

fn check_enabled(member: Member) {
  if member.disabled {
    fail calls.invalid("That account is disabled. Enable it first.")
  }
}

fn relocate(edit db: State, edit tx: Tx, miner_id: Str, area_id: Text?) {
  from = db.postings.get(miner_id)?.area_id
  post(edit db, miner_id, area_id)
  if area_id is some(to) and from != to {
    waits.record(edit db, edit tx, miner_id, :moved(from, to))
  }
}

fn post(edit db: State, miner_id: Str, area_id: Text?) {
  if area_id is some(id) {
    areas.check_in_use(db, id)
    db.postings.put(miner_id, Posting { area_id: id })
  } else {
    db.postings.remove(miner_id)
  }
}

// For someone who has lost their slip or their password. The old one stops working.
export mutation new_slip(staff: Staff, edit db: State, edit tx: Tx, id: Text) -> ShownOnce {
  claim if succeeds and old tx.role != Role.admin.rank() {
    facts.waits_after(db, id, old tx.user_id)
  }

  member = access.member_to_manage(staff, tx, id)
  check_enabled(member)

  // `as_staff` doesn't cover an equal's password. Only an admin gets here with an equal, and they
  // could demote them first anyway.
  permission = if member.role == staff.role {
    members.allowed_by_app()
  } else {
    members.as_staff(staff)
  }

  if not member.invited {
    members.set_password(edit tx, id, members.no_password(), permission, database)
    db.used_before.put(id, ())
  }

  (_, code) = password_reset.invite_by_hand(edit tx, member.name, permission, database)
  waits.record(edit db, edit tx, id, :new_slip)
  backend.show_once(code)
}

// Removes someone who has never used their slip, which frees their username.
export mutation withdraw(staff: Staff, edit db: State, edit tx: Tx, id: Text) {
  _ = access.member_to_manage(staff, tx, id)
  members.withdraw_invitation(edit tx, id, members.as_staff(staff), database)
  db.names.remove(id)
  db.postings.remove(id)
  db.waits.remove(id)
}

// For someone who has left. They're signed out, can't sign in, and no longer count in a crew.
export mutation set_disabled(
  staff: Staff,
  edit db: State,
  edit tx: Tx,
  id: Text,
  is_disabled: Bool,
) {
  _ = access.member_to_manage(staff, tx, id)
  if is_disabled {
    members.disable(edit tx, id, members.as_staff(staff), database)
    db.postings.remove(id)
  } else {
    members.enable(edit tx, id, members.as_staff(staff), database)
  }
}
