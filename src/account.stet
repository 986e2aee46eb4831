// Signing in, and a user's own account. Nobody joins by themselves, or anyone could make up a crew.
import calls
import server/backend { Password, Session, Tx, User }
import server/backend_password_reset
import ./access
import ./access { Action }
import ./areas
import ./roles
import ./roles { Role }
import ./state { database, State }

pub fn name_of(db: State, user_id: Str) -> Text { db.names.get(user_id) else "" }

// The server library answers a repeat of a save by its retry key, without running any of our code,
// and a phone may still have that key. After this, no key tells what the account has saved.
pub fn forget_saves(edit tx: Tx, user_id: Str) {
  while tx.remove_idempotency_keys(user_id) {}
}

// The page offers only what's `allowed`, and doesn't test the role itself.
pub data Me { name: Text, role: Role, area: Text?, allowed: List<Action> }

export query me(user: User, db: State) -> Me {
  Me {
    name: name_of(db, user.id),
    role: roles.with_rank(user.role),
    area: areas.workplace_of(db, user.id),
    allowed: Action.all.filter(action => access.allows(user.role, action)),
  }
}

export query is_new_site(db: State) -> Bool by anyone { db.names.size() == 0 }

export mutation sign_in(edit session: Session, username: Text, password: Password) by anyone {
  safe to repeat

  backend.sign_in(edit session, username.trim(), password, database)
}

// A slip's code works once. Using it doesn't sign the person in.
export mutation use_slip(edit session: Session, code: Text, password: Password) by anyone {
  backend_password_reset.finish(
    session,
    code.trim(),
    password,
    database,
    (_, _) => {},
  ) catch calls.CallError(refusal) {
    if refusal.code != "bad-link" { fail refusal }
    fail calls.invalid(
      "That code is wrong, has been used, or is over a week old. Ask for a new slip.",
      field: "code",
    )
  }
}

export mutation change_password(
  edit session: Session,
  user: User,
  old_password: Password,
  new_password: Password,
) {
  backend.change_password(edit session, user, old_password, new_password, database, (_, _) => {})
}
