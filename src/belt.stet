// Who holds the belt.
import server/backend { Now, Tx, User }
import ./access
import ./history { ReignStory }
import ./line
import ./news
import ./players
import ./state { Reign, State }

pub data Belt { reign: ReignStory?, may_name_champion: Bool }

export query show(user: User, db: State, now: Now) -> Belt {
  claim succeeds and result.reign?.champion.id == db.champion_id()
  claim if succeeds and result.reign is some(told) {
    told.number == db.reigns.size() and history.is_true_story(db, db.today(now), told)
  }

  Belt {
    reign: history.story(db, user, db.reigns.size(), db.today(now)),
    may_name_champion: access.naming_refusal(db, user) is none,
  }
}

export mutation name_first_champion(user: User, edit db: State, edit tx: Tx, player_id: Text) {
  claim if succeeds { db.reigns.row(1)?.champion_id == player_id }
  claim if succeeds { line.loses_only(old db.line, db.line, player_id) }

  access.check(access.naming_refusal(db, user))
  players.check_active(tx, player_id)
  db.reigns.insert(1, Reign { champion_id: player_id, began: db.today(tx.now) })
  line.take_out(edit db, player_id)
  news.announce(edit db, tx, :named(player_id))
}
