// The record's list of finished games, newest first. A row opens its game's results.
import fields
import locale
import extra/data_table
import ./navigation
import ./presses { GuardedButton }
import ./records { Listed }
import ./scorecard { card_of }
import ./wording { rough }

data Row { number: Int, day: Text, player: Int, ideal: Int, threshold: Text }
Row is fields.Fields

fn row_for(game: Listed) -> Row {
  card = card_of(game.answers)
  Row {
    number: game.number,
    day: locale.date(game.day),
    player: card.player_score(),
    ideal: card.ideal_score(),
    threshold: match game.estimate() {
      some(found) => "{rough(found.bits())} bits"
      none => "None"
    },
  }
}

pub view GameList(listed: List<Listed>) {
  var chosen: Int? = none
  live rows = listed.reversed().map(game => row_for(game))
  live columns = [
    data_table.column("number", "Game", sortable: false),
    data_table.column("day", "Finished", sortable: false),
    data_table.column("player", "You", sortable: false),
    data_table.column("ideal", "Ideal observer", sortable: false),
    data_table.column("threshold", "Threshold", sortable: false, numeric: true),
  ]
  live table = data_table.table(@rows, row => "{row.number}", @columns, is_paged: false)

  fn open(row: Row) {
    @chosen = row.number
    if listed.first_where(game => game.number == row.number) is some(game) {
      navigation.open_listed(game)
    }
  }

  <data_table.Table table={@table} label="Your games" cards={false} class="games">
    view cell(row, field) {
      match field {
        "number" => <GuardedButton
          class="link row-link"
          aria-label="Open game {row.number}"
          aria-busy={navigation.open_listed.running and @chosen == row.number}
          on.press={open(row)}
        >
          {row.number}
        </GuardedButton>
        else => "{@table.cell_text(row, field)}"
      }
    }
  </data_table.Table>
}
