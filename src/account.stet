// Signing in, and a user's own account.
import calls { Edit }
import server/backend { Password, Session, User }
import ./roles { Role }
import ./state { database, State }

pub type UserName = state.UserName

pub data Profile { name: Text, role: Role, may: state.Permissions }

export query me(user: User, db: State) -> Profile {
  Profile {
    name: db.name_of(user.id),
    role: roles.with_rank(user.role),
    may: state.permissions(user.role),
  }
}

// Approvals and the history keep the name that they were made under.
export mutation rename(user: User, edit db: State, change: Edit<UserName>) -> UserName {
  name = change.over(db.names.get(user.id) else panic("every account is given a name"))
  db.set_name(user.id, name)
  name
}

// The register describes unreleased work, so a manager has to invite everyone. The page never calls
// this. It keeps its parameters so that anyone who does is told that, and not that they're unknown.
export mutation join(name: UserName, email: Text, password: Password, code: Text?) by anyone {
  safe to repeat

  _ = (name, email, password, code)
  fail calls.forbidden("You need an invitation to join.")
}

export mutation sign_in(edit session: Session, email: Text, password: Password) by anyone {
  safe to repeat

  backend.sign_in(edit session, email, password, database)
}

export mutation change_password(
  edit session: Session,
  user: User,
  old_password: Password,
  new_password: Password,
) {
  backend.change_password(edit session, user, old_password, new_password, database, (_, _) => {})
}
