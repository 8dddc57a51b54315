// The record's list of finished games, newest first.
import fields
import locale
import extra/data_table
import ./records { Listed }
import ./scorecard { card_of }
import ./wording { rough }

data Row { number: Int, day: Text, player: Int, ideal: Int, threshold: Text }
Row is fields.Fields

fn row_for(game: Listed) -> Row {
  card = card_of(game.answers)
  Row {
    number: game.number,
    day: locale.date(game.day),
    player: card.player_score(),
    ideal: card.ideal_score(),
    threshold: match game.estimate() {
      some(found) => "{rough(found.likeliest.threshold())} bits"
      none => "None"
    },
  }
}

pub view GameList(listed: List<Listed>) {
  live rows = listed.reversed().map(game => row_for(game))
  live columns = [
    data_table.column("number", "Game", sortable: false),
    data_table.column("day", "Finished", sortable: false),
    data_table.column("player", "You", sortable: false),
    data_table.column("ideal", "Ideal observer", sortable: false),
    data_table.column("threshold", "Threshold", sortable: false, numeric: true),
  ]
  live table = data_table.table(@rows, row => "{row.number}", @columns, is_paged: false)

  <data_table.Table table={@table} label="Your games" cards={false} class="games"/>
}
