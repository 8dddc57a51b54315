// Forward or Backward: a game about sensing the direction of time.
import widgets/dialog
import widgets/toasts
import ./help { Help }
import ./keys
import ./navigation
import ./play { Play }
import ./presses
import ./record_screen { RecordScreen }
import ./results { Results }
import ./saving
import ./welcome { Welcome }

claim before saving.erase_record() { dialog.confirm returned true }

view Page() {
  <div
    class="page dark"
    on.keydown={keys.press(event)}
    on.pointerdown={presses.note_pointer_down()}
  >
    <header class="masthead">
      <h1>
        <span class="way-forward">"Forward"</span>" or "<span class="way-backward">"Backward"</span>
      </h1>
      <Help/>
    </header>
    if saving.cannot_save {
      <p class="unsaved" role="alert">"This browser can't save. Nothing new will be kept."</p>
    }
    match navigation.showing {
      :first_screen => <Welcome/>
      :play(playing) => <Play current={playing.game}/>
      :results(ended) => <Results finished={ended.game} origin={:just_played(ended.is_practice)}/>
      :record(_) => <RecordScreen/>
      :listed_game(row, game, _) => <Results finished={game} origin={:listed(row)}/>
    }
    <presses.GuardedConfirmDialog/>
    <toasts.ToastList/>
  </div>
}
