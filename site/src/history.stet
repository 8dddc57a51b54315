// Every clip of a finished game, any of which can be watched again.
import fields
import icons { Icon }
import extra/data_table
import widgets/dialog
import ./game { Round }
import ./projector
import ./review { Review }
import ./scorecard { Outcome }

data Row { number: Int, bits: Int, truth: Text, call: Text, outcome: Outcome }
Row is fields.Fields

fn row_for(number: Int, round: Round) -> Row {
  answer = round.answer
  Row {
    number,
    bits: answer.bits(),
    truth: answer.truth.label,
    call: answer.call.label,
    outcome: answer.outcome(),
  }
}

pub view History(rounds: List<Round>) {
  // The number of the clip that's being watched.
  var watching: Int? = none
  live rows = List.filled_by(rounds.size, i => row_for(i + 1, rounds[i]))
  live columns = [
    data_table.actions_column("Watch", width: 48),
    data_table.column("number", "Clip", width: 76, numeric: true),
    data_table.column("bits", "Bits", width: 76, numeric: true),
    data_table.column("outcome", "Result", width: 148),
    data_table.column("truth", "It ran", width: 104),
    data_table.column("call", "You said", width: 104),
  ]
  live table = data_table.table(@rows, row => "{row.number}", @columns, is_paged: false)

  fn watch(number: Int) {
    @watching = number
    projector.play_from_start()
  }

  <data_table.Table table={@table} label="Every clip" cards={false} class="history">
    view cell(row, field) {
      match field {
        "outcome" => <span class="result outcome-{row.outcome.name}">{row.outcome.label}</span>
        "actions" => <button
          class="ghost icon small"
          aria-label="Watch clip {row.number}"
          on.click={watch(row.number)}
        >
          <Icon name={icons.play}/>
        </button>
        else => "{@table.cell_text(row, field)}"
      }
    }
  </data_table.Table>
  if @watching is some(number) {
    <dialog.Dialog class="rewatch" aria-label="Clip {number}" on.close={@watching = none}>
      <header>
        <h2>"Clip {number}"</h2>
        <button class="ghost" on.click={@watching = none}>"Close"</button>
      </header>
      <Review called={rounds[number - 1].clip}/>
    </dialog.Dialog>
  }
}
