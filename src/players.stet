// People, as the other players see them.
import calls
import server/backend { Tx, User }
import ../share/names { Name }
import ./state { database, State }

pub data Player { key id: Text, name: Name, is_me: Bool }

pub fn Player.new(db: State, user: User, id: Str) -> Player {
  Player { id, name: db.name_of(id), is_me: id == user.id }
}

// Everyone who can sign in, for a referee to choose from.
export query active(user: User) -> List<Player> {
  database.members()
    .list().items
    .filter(member => not member.disabled and not member.invited)
    .map(member => Player(database.state(), user, member.id))
    .sorted_by(player => Str(player.name).lower_ascii())
}

pub fn check_active(tx: Tx, id: Str) {
  if tx.members.get(id) is some(member) and not member.disabled and not member.invited { return }
  fail calls.invalid("Choose a player who can sign in.")
}
