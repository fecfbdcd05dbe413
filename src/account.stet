// Signing in, and a user's own account.
import calls { Edit }
import server/backend { Password, Session, Tx, User }
import ./access
import ./names
import ./roles { Role }
import ./state { database, State }

pub type UserName = state.UserName

pub fn name_of(db: State, user_id: Str) -> Text { db.names.get(user_id) else "" }

fn own_name(db: State, user_id: Str) -> UserName {
  db.names.get(user_id) else panic("every account is made with a name")
}

// Who is signed in, and which screens the page should offer them.
pub data Me { name: UserName, role: Role, is_clerk: Bool, is_manager: Bool }

export query me(user: User, db: State) -> Me {
  Me {
    name: own_name(db, user.id),
    role: roles.with_rank(user.role),
    is_clerk: access.is_clerk(user),
    is_manager: access.is_manager(user),
  }
}

// Others see this name on the board. The first manager has none of their own until they set it.
export mutation rename(edit db: State, edit tx: Tx, change: Edit<UserName>) -> UserName {
  name = change.over(own_name(db, tx.user_id))
  names.set(edit db, tx.user_id, name)
  name
}

// Everyone is invited, so the page never calls this. It only tells a stranger why they can't join.
export mutation join(
  edit _: Session,
  name: UserName,
  email: Text,
  password: Password,
  code: Text?,
) by anyone {
  safe to repeat

  // A call with a field that isn't named here would be refused for that instead.
  _ = (name, email, password, code)
  fail calls.forbidden("You need an invitation to join.")
}

export mutation sign_in(edit session: Session, email: Text, password: Password) by anyone {
  safe to repeat

  backend.sign_in(edit session, email, password, database)
}

export mutation change_password(
  edit session: Session,
  user: User,
  old_password: Password,
  new_password: Password,
) {
  backend.change_password(edit session, user, old_password, new_password, database, (_, _) => {})
}
