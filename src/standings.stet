// Each player's record in title matches, over the whole history.
import server/backend { Now, User }
import ./history { ReignStory }
import ./players { Player }
import ./state { State }

// A forfeit passes the belt, but it isn't a win or a loss, since nobody played.
pub data Standing {
  player: Player,
  days_held: Int = 0,
  reigns: Int = 0,
  defenses: Int = 0,
  wins: Int = 0,
  losses: Int = 0,
}

// Gives everyone who has held the belt or played for it.
export query list(user: User, db: State, now: Now) -> List<Standing> {
  spec stories = history.all_stories(db, user, db.today(now))
  claim succeeds and every standing in result { adds_up(standing, standing.player.id, stories) }
  claim succeeds and every told in stories {
    any standing in result { standing.player.id == told.champion.id }
  }

  var by_id = Map<Text, Standing>()
  for at, reign in history.all_stories(db, user, db.today(now)) {
    invariant every id, standing in by_id { standing.player.id == id }
    invariant every id: Text { adds_up(by_id.get(id), id, stories[..at]) }
    invariant every told in stories[..at] { by_id.has(told.champion.id) }

    add_reign(edit by_id, reign)
  }

  by_id.values()
}

// A player's figures are the totals of their own reigns. With no standing, they have none.
spec fn adds_up(standing: Standing?, id: Str, stories: [ReignStory]) -> Bool {
  (standing?.reigns else 0) == stories.count(it => it.champion.id == id)
    and (standing?.days_held else 0)
      == stories.sum(it => if it.champion.id == id { it.days_held } else { 0 })
    and (standing?.defenses else 0)
      == stories.sum(it => if it.champion.id == id { it.defenses.size } else { 0 })
}

spec fn figures(standing: Standing?) -> (Int, Int, Int) {
  if standing is some(it) { (it.reigns, it.days_held, it.defenses) } else { (0, 0, 0) }
}

fn add_reign(edit by_id: Map<Text, Standing>, reign: ReignStory) {
  edit holder = standing_of(edit by_id, reign.champion)
  holder.reigns += 1
  holder.days_held += reign.days_held
  holder.defenses += reign.defenses.size
  holder.wins += reign.defenses.size

  spec credited = by_id
  for defense in reign.defenses {
    invariant every id: Text { figures(by_id.get(id)) == figures(credited.get(id)) }
    invariant every id, _ in credited { by_id.has(id) }
    invariant every id, standing in by_id {
      standing.player.id == (credited.get(id)?.player.id else id)
    }

    standing_of(edit by_id, defense.challenger).losses += 1
  }

  if reign.defeat is some(defeat) and defeat.outcome is :played(_) {
    standing_of(edit by_id, reign.champion).losses += 1
    standing_of(edit by_id, defeat.challenger).wins += 1
  }
}

fn standing_of(edit by_id: Map<Text, Standing>, player: Player) -> edit Standing {
  by_id.get_or_insert(player.id, Standing { player })
}
