// Who may see and do what. Each `refusal` is the reason why the user may not do something, or none
// if they may. Queries ask these too, so the page offers only what the server would allow.
import calls
import server/backend { User }
import ./roles { Role }
import ./state { State }

pub fn check(refusal: Text?) {
  if refusal is some(reason) { fail calls.forbidden(reason) }
}

pub fn naming_refusal(db: State, user: User) -> Text? {
  if user.role < Role.referee.rank() { return "Only a referee can name the first champion." }
  if db.reigns.size() > 0 {
    return "The first champion has been named. Now the belt has to be won."
  }

  none
}
