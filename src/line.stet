// The line of challengers.
import calls
import time { Date }
import server/backend { Now, Tx, User }
import ./access
import ./news
import ./players { Player }
import ./state { State }

// What the user is offered on their own place.
pub data Swap { behind: Player, gives_up_forfeit: Bool }

pub data Place { player: Player, may_remove: Bool, swap: Swap? }
pub data Line { places: List<Place>, may_join: Bool }

export query show(user: User, db: State, now: Now) -> Line {
  places = db.line.map(id => Place {
    player: Player(db, user, id),
    may_remove: access.removal_refusal(db, user, id) is none,
    swap: if id == user.id { swap_for(db, user, db.today(now)) } else { none },
  })

  Line { places, may_join: access.joining_refusal(db, user) is none }
}

fn swap_for(db: State, user: User, today: Date) -> Swap? {
  behind_id = try db.id_behind(user.id)
  if access.swap_refusal(db, user, behind_id) is not none { return none }
  Swap {
    behind: Player(db, user, behind_id),
    gives_up_forfeit: access.may_claim_forfeit(db, user, today),
  }
}

export mutation join(user: User, edit db: State, edit tx: Tx) {
  claim succeeds == (old db.champion_id() != user.id and not (old db.line).has(user.id))
  claim if succeeds { db.line == old db.line + [user.id] }

  access.check(access.joining_refusal(db, user))
  db.line.push(user.id)
  news.announce(edit db, tx, :joined)
}

// The call names whoever is behind the user, so that sending it twice can't cost them two places.
// `was_warned` says whether their question spoke of a forfeit, since it may be from before
// midnight. Every release of the page sends it, so unlike results.withdraw, this needs no default.
export mutation let_ahead(
  user: User,
  edit db: State,
  edit tx: Tx,
  player_id: Text,
  was_warned: Bool,
) {
  spec before = old db.line
  spec is_behind = any i in 1..before.size { before[i - 1] == user.id and before[i] == player_id }
  spec is_challenger = before.first() == user.id
  spec is_reported = is_challenger and old db.bout?.report is not none
  spec has_forfeit = is_challenger and old db.bout is some(owed) and old db.today(tx.now) > owed.due
  claim if state.has_no_repeats(before) {
    succeeds == (is_behind and not is_reported and (was_warned or not has_forfeit))
  }

  claim if succeeds and state.has_no_repeats(before) {
    db.line.size == before.size and every i, id in before {
      db.line[i] == if id == user.id { player_id } else if id == player_id { user.id } else { id }
    }
  }

  claim db.results.size() == old db.results.size() and db.reigns.size() == old db.reigns.size()

  access.check(access.swap_refusal(db, user, player_id))
  if not was_warned and access.may_claim_forfeit(db, user, db.today(tx.now)) {
    fail calls.invalid("You can now claim the belt by forfeit. To give that up, try again.")
  }

  place = db.line.find(user.id) else panic("a swap is refused unless its player is in the line")
  db.line.swap(place, place + 1)
  news.announce(edit db, tx, :let_ahead(player_id))
}

// The rules let a referee take anyone out, so each call claims that it took just the one it names.
pub spec fn loses_only(before: [Text], after: [Text], player_id: Str) -> Bool {
  every id in before { after.has(id) == (id != player_id) }
}

// A player leaves, or a referee takes them out.
export mutation remove(user: User, edit db: State, edit tx: Tx, player_id: Text) {
  claim if succeeds { loses_only(old db.line, db.line, player_id) }

  access.check(access.removal_refusal(db, user, player_id))
  take_out(edit db, player_id)
  news.announce(edit db, tx, :removed(player_id))
}

pub fn take_out(edit db: State, player_id: Str) {
  // The proofs of the line's rules need these at every route that calls this.
  claim db.line == (old db.line).filter(id => db.line.has(id))
  claim if state.has_no_repeats(old db.line) { state.has_no_repeats(db.line) }
  claim every id in db.line { id != player_id and (old db.line).has(id) }

  db.line.retain(id => id != player_id)
}
