// The player's record: their level, and the games that they've finished.
import icons { Icon }
import ./game_list { GameList }
import ./presses
import ./session
import ./standing { Standing }

pub view RecordScreen() {
  live listed = session.records.listed

  <main class="results record">
    <section class="panel finding">
      <header class="row">
        <h2 tabindex="-1" autofocus>"Your record"</h2>
        <button class="end" on.click={if presses.accept(event) { session.close_record() }}>
          <Icon name={icons.arrow_left}/>"Back"
        </button>
      </header>
      <Standing has_button={false}/>
    </section>
    if @listed.is_empty() {
      <section class="card empty">
        <p>"Your record is empty. Finish a game on a new ledge, and it will be listed here."</p>
      </section>
    } else {
      <section class="card listing"><GameList listed={@listed}/></section>
    }
  </main>
}
