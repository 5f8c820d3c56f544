// Ways to show or choose a player.
import ../../src/players

// Gives its form a `player_id`.
pub view PlayerSelect(label: Str) {
  live everyone = Server.players.active()

  <label>
    {label}
    <select name="player_id" required>
      <option value="">"Choose a player"</option>
      for player in @everyone else [] { <option value={player.id}>{player.name}</option> }
    </select>
  </label>
}
