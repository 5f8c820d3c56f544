// The line of challengers.
import server/backend { User }
import ./access
import ./players { Player }
import ./state { State }

pub data Place { player: Player, may_remove: Bool }
pub data Line { places: List<Place>, may_join: Bool }

export query show(user: User, db: State) -> Line {
  places = db.line.map(id => Place {
    player: Player(db, user, id),
    may_remove: access.removal_refusal(db, user, id) is none,
  })

  Line { places, may_join: access.joining_refusal(db, user) is none }
}

export mutation join(user: User, edit db: State) {
  access.check(access.joining_refusal(db, user))
  db.line.push(user.id)
}

// A player leaves, or a referee takes them out.
export mutation remove(user: User, edit db: State, player_id: Text) {
  access.check(access.removal_refusal(db, user, player_id))
  take_out(edit db, player_id)
}

pub fn take_out(edit db: State, player_id: Str) { db.line.retain(id => id != player_id) }
