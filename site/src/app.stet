// Forward or Backward: a game about sensing the direction of time.
import widgets/dialog
import widgets/toasts
import ./help { Help }
import ./keys
import ./play { Play }
import ./presses
import ./record_screen { RecordScreen }
import ./results { Results }
import ./saving
import ./session
import ./welcome { Welcome }

claim before saving.erase_record() { dialog.confirm returned true }

view Page() {
  <div
    class="page dark"
    on.keydown={keys.press(event)}
    on.pointerdown={presses.note_pointer_down()}
  >
    <header class="masthead">
      <h1>
        <span class="way-forward">"Forward"</span>" or "<span class="way-backward">"Backward"</span>
      </h1>
      <Help/>
    </header>
    if saving.cannot_save {
      <p class="unsaved" role="alert">"This browser can't save. Nothing new will be kept."</p>
    }
    if session.reopened is some(old_game) {
      <Results finished={old_game.game} listed={old_game.listed}/>
    } else {
      match session.current {
        _ if session.shows_record => <RecordScreen/>
        none => <Welcome/>
        some(finished) if session.shows_results => <Results
          finished={finished}
          is_practice={session.is_practice}
        />
        some(current) => <Play current={current}/>
      }
    }
    <presses.Accepted><dialog.ConfirmDialog/></presses.Accepted>
    <toasts.ToastList/>
  </div>
}
