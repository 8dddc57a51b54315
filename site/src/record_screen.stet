// The player's record: their level, and the games that they've finished.
import icons { Icon }
import widgets/dialog
import ./game_list { GameList }
import ./level { Change, Progress }
import ./navigation
import ./presses { GuardedButton }
import ./saving
import ./standing { Standing }
import ./trend { Trend }
import ./wording { rough }

pub view RecordScreen() {
  var could_not_erase = false
  live listed = saving.records.listed

  action ask_to_erase() {
    skip if running

    // A game that's still opening would take the record's place.
    navigation.open_listed.stop()
    detail = "This clears your list of games, your level, your best and your count, for good. "
      + "An unfinished game is kept, and ledges that you've played stay practice."
    if await dialog.confirm(
      "Erase your record?",
      detail: detail,
      accept: "Erase",
      is_destructive: true,
    ) {
      @could_not_erase = not saving.erase_record()
    }
  }

  <main class="results record">
    <section class="panel finding">
      <header class="row">
        <h2 tabindex="-1" autofocus>"Your record"</h2>
        <GuardedButton class="end" on.press={navigation.close_record()}>
          <Icon name={icons.arrow_left}/>"Back"
        </GuardedButton>
      </header>
      <Standing has_button={false}/>
      if level.progress_of(@listed) is some(found) { <Comparison progress={found}/> }
      if @listed.any(game => game.estimate() is not none) {
        <section class="card"><Trend listed={@listed} level={level.level_of(@listed)}/></section>
      }
    </section>
    <div class="panel">
      if @listed.is_empty() {
        <section class="card empty">
          <p>
            if saving.records.games == 0 {
              "Your record is empty. "
            } else {
              "Your earlier games were played before there was a list. "
            }
            "Finish a game on a new ledge, and it will be listed here."
          </p>
        </section>
      } else {
        <section class="card listing"><GameList listed={@listed}/></section>
      }
      if saving.records.games > 0 {
        if @could_not_erase {
          <p class="not-erased" role="alert">"This browser couldn't erase your record."</p>
        }
        <GuardedButton class="ghost erase" on.press={ask_to_erase()}>
          <Icon name={icons.trash_2}/>"Erase my record"
        </GuardedButton>
      }
    </div>
  </main>
}

table headline(change: Change) -> Str {
  :keener  => "You're keener."
  :duller  => "You're duller."
  :unclear => "There's no clear change."
}

view Comparison(progress: Progress) {
  <p class="comparison">
    <strong>{headline(progress.change)}</strong>" The five games before gave "
    if progress.earlier?.estimate is some(found) {
      "{rough(found.bits())} bits, {wording.range(found)}."
    } else {
      "no figure."
    }
  </p>
}
