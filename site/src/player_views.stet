// Ways to show or choose a player.
import ../../src/players { Player }

pub view PlayerName(player: Player) {
  <span class="name">{player.name}</span>
  if player.is_me { " " <span class="badge">"You"</span> }
}

// Gives its form a `player_id`.
pub view PlayerSelect(label: Str) {
  live everyone = Server.players.active()

  <label>
    {label}
    <select name="player_id" required>
      <option value="">"Choose a player"</option>
      for player in @everyone else [] { <option value={player.id}>{player.name}</option> }
    </select>
  </label>
}
