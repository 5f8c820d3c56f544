// Each player's record in title matches, over the whole history.
import server/backend { Now, User }
import ./history { ReignStory }
import ./players { Player }
import ./state { State }

// A forfeit passes the belt, but it isn't a win or a loss, since nobody played.
pub data Standing {
  player: Player,
  days_held: Int = 0,
  reigns: Int = 0,
  defenses: Int = 0,
  wins: Int = 0,
  losses: Int = 0,
}

// Gives everyone who has held the belt or played for it.
export query list(user: User, db: State, now: Now) -> List<Standing> {
  var by_id = Map<Text, Standing>()
  for reign in history.all_stories(db, user, db.today(now)) { add_reign(edit by_id, reign) }
  by_id.values()
}

fn add_reign(edit by_id: Map<Text, Standing>, reign: ReignStory) {
  edit holder = standing_of(edit by_id, reign.champion)
  holder.reigns += 1
  holder.days_held += reign.days_held
  holder.defenses += reign.defenses.size
  holder.wins += reign.defenses.size

  for defense in reign.defenses { standing_of(edit by_id, defense.challenger).losses += 1 }
  if reign.defeat is some(defeat) and defeat.outcome is :played(_) {
    standing_of(edit by_id, reign.champion).losses += 1
    standing_of(edit by_id, defeat.challenger).wins += 1
  }
}

fn standing_of(edit by_id: Map<Text, Standing>, player: Player) -> edit Standing {
  by_id.get_or_insert(player.id, Standing { player })
}
