// Who holds the belt.
import time { Date }
import server/backend { Now, Tx, User }
import ./access
import ./line
import ./players { Player }
import ./state { Reign, State }

pub data Champion { player: Player, reign_number: Int, since: Date, days_held: Int, defenses: Int }
pub data Belt { champion: Champion?, may_name_champion: Bool }

export query show(user: User, db: State, now: Now) -> Belt {
  champion = db.current_reign().map(reign => Champion {
    player: Player(db, user, reign.champion_id),
    reign_number: db.reigns.size(),
    since: reign.began,
    days_held: max(0, time.days_between(reign.began, db.today(now))),
    defenses: db.results.count_under(db.reigns.size()),  // Any other result would have ended it.
  })

  Belt { champion, may_name_champion: access.naming_refusal(db, user) is none }
}

export mutation name_first_champion(user: User, edit db: State, edit tx: Tx, player_id: Text) {
  access.check(access.naming_refusal(db, user))
  players.check_active(tx, player_id)
  db.reigns.insert(1, Reign { champion_id: player_id, began: db.today(tx.now) })
  line.take_out(edit db, player_id)
}
