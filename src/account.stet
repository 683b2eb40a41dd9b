// Signing in, and a user's own account.
import calls { Edit }
import server/backend { Password, Session, User }
import ./names { Holder, name_key }
import ./records
import ./roles
import ./state { database, State }

pub type UserName = records.UserName

pub fn name_of(db: State, user_id: Str) -> Text { db.names.get(user_id) else "" }

fn own_name(db: State, user: User) -> UserName {
  db.names.get(user.id) else panic("an account is given a name when it's made")
}

// People who are only invited, or are disabled, have their names too.
pub fn is_name_free(db: State, user_id: Str, name: Str) -> Bool {
  key = name_key(name)
  is_their_own = db.names.get(user_id) is some(own) and name_key(own) == key
  db.names.count_by(it => it.name, key) == if is_their_own { 1 } else { 0 }
}

pub fn set_name(edit db: State, user_id: Str, typed: UserName) {
  saved = db.names.get(user_id)
  holder = if is_name_free(db, user_id, typed) { none } else { some(Holder { name: typed }) }
  name: UserName = names.accept(:person, typed, saved, holder)
  if saved != name { db.names.put(user_id, name) }
}

pub data Me { name: UserName, is_grower: Bool }

export query me(user: User, db: State) -> Me {
  Me { name: own_name(db, user), is_grower: roles.with_rank(user.role) is :grower }
}

// The name is shown beside each count and release, including earlier ones.
export mutation rename(user: User, edit db: State, name: Edit<UserName>) -> UserName {
  new_name = name.over(own_name(db, user))
  set_name(edit db, user.id, new_name)
  new_name
}

// Nobody creates their own account, since a stranger's counts would change the advice. The page
// never calls this, and it's only here to tell anyone who does why they're refused.
export mutation join(name: UserName, email: Text, password: Password, code: Text?) by anyone {
  safe to repeat

  // Only people whom a grower has invited get in.
  claim fails and backend.sign_up_with_code never called

  // Without these parameters, under these names, a request would be refused as malformed instead.
  _ = (name, email, password, code)
  fail calls.forbidden("You need an invitation to join.")
}

export mutation sign_in(edit session: Session, email: Text, password: Password) by anyone {
  safe to repeat

  backend.sign_in(edit session, email, password, database)
}

export mutation change_password(
  edit session: Session,
  user: User,
  old_password: Password,
  new_password: Password,
) {
  backend.change_password(edit session, user, old_password, new_password, database, (_, _) => {})
}
