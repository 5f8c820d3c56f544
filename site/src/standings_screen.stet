// Everyone's record, in a table.
import avatar { Avatar }
import fields
import extra/data_table
import ../../share/names { Name }
import ../../src/standings { Standing }
import ./layout { Shell }

data Row {
  id: Text,
  name: Text,
  days_held: Int,
  reigns: Int,
  defenses: Int,
  wins: Int,
  losses: Int,
}

Row is fields.Fields

fn Row.new(standing: Standing) -> Row {
  Standing { player, days_held, reigns, defenses, wins, losses } = standing
  Row { id: player.id, name: Text(player.name), days_held, reigns, defenses, wins, losses }
}

view StandingsScreen() at "/standings" in Shell {
  live everyone = await Server.standings.list()
  live rows = @everyone.map(standing => Row(standing))
  live columns = [
    data_table.column("name", "Player", cell_class: "wrap"),
    data_table.column("days_held", "Days held"),
    data_table.column("reigns", "Reigns"),
    data_table.column("defenses", "Defenses"),
    data_table.column("wins", "Won"),
    data_table.column("losses", "Lost"),
  ]
  live table = data_table.table(@rows, row => row.id, @columns, default_sort: "-days_held")

  <title>"Standings"</title>
  <hgroup>
    <h1>"All-time standings"</h1>
    <p>"Title matches only. A forfeit passes the belt, but isn't counted as won or lost."</p>
  </hgroup>
  <data_table.Table
    table={@table}
    label="Standings"
    class="pin-first"
    cards={false}
    empty="Nobody has held the belt yet."
  >
    view cell(row, field) {
      if field == "name" {
        <span class="row">
          <Avatar class="wide-only" name={row.name}/><span class="name">{Name(row.name)}</span>
        </span>
      } else {
        <span class="figure">{@table.cell_text(row, field)}</span>
      }
    }
  </data_table.Table>
}
