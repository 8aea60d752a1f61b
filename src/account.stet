// Signing in, and a user's own account.
import calls { Edit }
import server/backend { Password, Session, User }
import ./access
import ./roles { Role }
import ./state { database, State }

pub type UserName = state.UserName

pub fn name_of(db: State, user_id: Str) -> Text { db.names.get(user_id) else "" }

pub data Me { name: UserName, is_area_manager: Bool, is_admin: Bool, may_rename: Bool }

export query me(user: User, db: State) -> Me {
  Me {
    name: name_of(db, user.id),
    is_area_manager: access.is_area_manager(user),
    is_admin: user.role >= Role.admin.rank(),
    may_rename: access.may_rename(user, user.role),
  }
}

// The first admin starts out as "Admin", and their name is on every decision that they make.
export mutation rename(user: User, edit db: State, change: Edit<UserName>) -> UserName {
  claim if succeeds { user.role >= Role.admin.rank() }

  access.check_may_rename(user, user.role)
  name = change.over(db.names.get(user.id) else panic("every account has a name"))
  db.names.put(user.id, name)
  name
}

// People only get an account by invitation, so the page never calls this. It tells anyone who does.
export mutation join(
  edit _session: Session,
  name: UserName,
  email: Text,
  password: Password,
  code: Text?,
) by anyone {
  safe to repeat

  _ = (name, email, password, code)  // Callers send these by name, so they can't be renamed.
  fail calls.forbidden("You need an invitation to join.")
}

export mutation sign_in(edit session: Session, email: Text, password: Password) by anyone {
  safe to repeat

  backend.sign_in(edit session, email, password, database)
}

export mutation change_password(
  edit session: Session,
  user: User,
  old_password: Password,
  new_password: Password,
) {
  backend.change_password(edit session, user, old_password, new_password, database, (_, _) => {})
}
