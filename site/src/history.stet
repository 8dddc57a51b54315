// Every clip of a finished game, any of which can be watched again.
import fields
import icons { Icon }
import extra/data_table
import widgets/dialog
import ./game { Round }
import ./projector
import ./review { Review }
import ./scorecard { Answer, Outcome, next_clip_number }

// `place` is the round's index, and `number` is the one that the clip was played under.
data Row { place: Int, number: Int, bits: Int, truth: Text, call: Text, outcome: Outcome }
Row is fields.Fields

fn row_for(answers: [Answer], place: Int) -> Row {
  answer = answers[place]
  Row {
    place,
    number: next_clip_number(answers[..place]),
    bits: answer.bits(),
    truth: answer.truth.label,
    call: answer.call.label,
    outcome: answer.outcome(),
  }
}

pub view History(rounds: List<Round>) {
  var watching: Row? = none
  live answers = rounds.map(round => round.answer)
  live rows = List.filled_by(@answers.size, place => row_for(@answers, place))
  live columns = [
    data_table.actions_column("Watch", width: 48),
    data_table.column("number", "Clip", width: 76, numeric: true),
    data_table.column("bits", "Bits", width: 76, numeric: true),
    data_table.column("outcome", "Result", width: 148),
    data_table.column("truth", "It ran", width: 104),
    data_table.column("call", "You said", width: 104),
  ]
  live table = data_table.table(@rows, row => "{row.place}", @columns, is_paged: false)

  fn watch(row: Row) {
    @watching = row
    projector.play_from_start()
  }

  <data_table.Table table={@table} label="Every clip" cards={false} class="history">
    view cell(row, field) {
      match field {
        "outcome" => <span class="result outcome-{row.outcome.name}">{row.outcome.label}</span>
        "actions" => <button
          class="ghost icon small"
          aria-label="Watch {if row.outcome == :blank { "blank clip" } else { "clip" }} {row.number}"
          on.click={watch(row)}
        >
          <Icon name={icons.play}/>
        </button>
        else => "{@table.cell_text(row, field)}"
      }
    }
  </data_table.Table>
  if @watching is some(row) {
    <dialog.Dialog class="rewatch" aria-label="Clip {row.number}" on.close={@watching = none}>
      <header>
        <h2>"Clip {row.number}"</h2>
        <button class="ghost" on.click={@watching = none}>"Close"</button>
      </header>
      <Review called={rounds[row.place].clip}/>
    </dialog.Dialog>
  }
}
