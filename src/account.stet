// Joining, signing in, and a user's own account.
import calls { Edit }
import server/backend { Password, Session, User }
import ../share/joining { anyone_may_join }
import ./account_mail
import ./roles { Role }
import ./spelling
import ./state { database, State }

pub type UserName = state.UserName

pub fn name_of(db: State, user_id: Str) -> Text { db.names.get(user_id) else "" }

// Whether a resident other than this person has their name. It doesn't depend on which home anyone
// has, or on whether this person has one.
pub spec fn is_name_shared(db: State, user_id: Str) -> Bool {
  any other_id: Text {
    other_id != user_id
      and db.residents.row(other_id) is not none
      and db.names.row(other_id) is some(name)
      and spelling.key(name) == spelling.key(name_of(db, user_id))
  }
}

pub fn has_namesake(db: State, user_id: Str) -> Bool {
  claim result == is_name_shared(db, user_id)

  for row in db.names.all_with_key(it => it.spelling, spelling.key(name_of(db, user_id))) {
    if row.key() != user_id and db.residents.has(row.key()) { return true }
  }

  false
}

export query my_name(user: User, db: State) -> Text { name_of(db, user.id) }

export mutation rename(user: User, edit db: State, change: Edit<Text>) -> Text {
  name = UserName.of(change.over(name_of(db, user.id)))
    else fail calls.invalid("Enter a name of up to 100 characters.")
  db.names.put(user.id, name)
  name
}

export query is_steward(user: User) -> Bool { user.role >= Role.steward.rank() }
export query is_admin(user: User) -> Bool { user.role >= Role.admin.rank() }

// The page calls this twice: the first call mails a code, and the second brings it. Without that, a
// stranger could take someone's address, and be given their records by staff who go by it. The
// function that's passed last runs in the transaction that adds the user. It can refuse them or
// save rows.
export mutation join(
  edit session: Session,
  name: UserName,
  email: Text,
  password: Password,
  code: Text?,
) by anyone {
  safe to repeat

  if not anyone_may_join { fail calls.forbidden("You need an invitation to join.") }
  account_mail.check_can_send()
  backend.sign_up_with_code(edit session, email, password, code, database, (draft, user) => {
    draft.state.names.insert(user.id, name)
  })
}

export mutation sign_in(edit session: Session, email: Text, password: Password) by anyone {
  safe to repeat

  backend.sign_in(edit session, email, password, database)
}

export mutation change_password(
  edit session: Session,
  user: User,
  old_password: Password,
  new_password: Password,
) {
  backend.change_password(edit session, user, old_password, new_password, database, (_, _) => {})
}
