// Joining, signing in, and a user's own account.
import calls { Edit }
import error
import server/backend { Password, Session, User }
import ../share/joining { anyone_may_join }
import ./account_mail
import ./allowed_names { UserName }
import ./roles { Role }
import ./state { database, State }

pub data Me { name: UserName, role: Role }

export query me(user: User, db: State) -> Me {
  Me { name: own_name(db, user), role: roles.with_rank(user.role) }
}

export mutation rename(user: User, edit db: State, name: Edit<UserName>) -> UserName {
  chosen = name.over(own_name(db, user))
  allowed_names.give(edit db, user.id, chosen)
  chosen
}

fn own_name(db: State, user: User) -> UserName {
  db.names.get(user.id) else panic("every account has a name")
}

// The page calls this twice: the first call mails a code, and the second brings it. Without that, a
// stranger could take someone's address, and be made a referee by an admin who goes by it.
export mutation join(
  edit session: Session,
  name: UserName,
  email: Text,
  password: Password,
  code: Text?,
) by anyone {
  safe to repeat

  if not anyone_may_join { fail calls.forbidden("You need an invitation to join.") }
  account_mail.check_can_send()

  // The checks of `allowed_names.give` are split here. An unreadable name is refused before a code
  // is mailed, but a taken one only with the code, in the transaction that adds the user.
  allowed_names.check_readable(name)
  backend.sign_up_with_code(edit session, email, password, code, database, (draft, user) => {
    if allowed_names.is_taken(draft.state, user.id, name) {
      fail error.new(400, allowed_names.taken_message)  // Only an error.Error can leave this.
    }

    draft.state.names.put(user.id, name)
  })
}

export mutation sign_in(edit session: Session, email: Text, password: Password) by anyone {
  safe to repeat

  backend.sign_in(edit session, email, password, database)
}

export mutation change_password(
  edit session: Session,
  user: User,
  old_password: Password,
  new_password: Password,
) {
  backend.change_password(edit session, user, old_password, new_password, database, (_, _) => {})
}
