// Signing in, and a user's own account.
import calls { Edit }
import server/backend { Password, Session, User }
import server/members { Members }
import ./access
import ./roles { Role }
import ./rows
import ./state { database, State }

pub type UserName = rows.UserName

// Someone as the other members of a project see them.
pub data Person { key id: Text, name: Text }

// Someone in a list of people. Anyone can take any name, so this also says if they're a client.
pub data Member { key id: Text, name: Text, is_client: Bool }

pub data Me { id: Text, name: UserName, is_staff: Bool, is_admin: Bool }

// An account has a name unless its invitation was withdrawn.
pub fn name_of(db: State, user_id: Str) -> UserName { db.names.get(user_id) else "Someone" }

pub fn person(db: State, id: Str) -> Person { Person { id, name: name_of(db, id) } }

pub fn member(db: State, accounts: Members, id: Str) -> Member {
  Member { id, name: name_of(db, id), is_client: access.is_client(accounts, id) }
}

export query me(user: User, db: State) -> Me {
  Me {
    id: user.id,
    name: name_of(db, user.id),
    is_staff: access.is_staff(user),
    is_admin: user.role >= Role.admin.rank(),
  }
}

export mutation rename(user: User, edit db: State, name: Edit<UserName>) -> UserName {
  new_name = name.over(name_of(db, user.id))
  db.names.put(user.id, new_name)
  new_name
}

// People only get an account by invitation, in people.stet. This just tells a caller so.
// allow(unread): the call keeps its arguments, so that it refuses each caller as it always has
export mutation join(name: UserName, email: Text, password: Password, code: Text?) by anyone {
  fail calls.forbidden("You need an invitation to join.")
}

export mutation sign_in(edit session: Session, email: Text, password: Password) by anyone {
  safe to repeat

  backend.sign_in(edit session, email, password, database)
}

export mutation change_password(
  edit session: Session,
  user: User,
  old_password: Password,
  new_password: Password,
) {
  backend.change_password(edit session, user, old_password, new_password, database, (_, _) => {})
}
