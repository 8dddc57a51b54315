// Explains where the evidence comes from.
import icons { Icon }
import widgets/dialog
import widgets/shortcuts
import ./keys

pub view Help() {
  var is_open = false

  <button class="ghost" on.click={@is_open = true}><Icon name={icons.info}/>"How it works"</button>
  if @is_open {
    <dialog.Dialog class="help" aria-label="How it works" on.close={@is_open = false}>
      <header>
        <h2>"How it works"</h2>
        <button class="ghost" on.click={@is_open = false}>"Close"</button>
      </header>
      <Explanation/>
      <shortcuts.Sheet commands={keys.all_commands}/>
    </dialog.Dialog>
  }
}

view Explanation() {
  <p>
    "Every hop can happen in reverse, so no clip is impossible either way. But a fall is likelier "
    "than the climb that undoes it, and that's evidence. It's counted in "<strong>"bits"</strong>
    ", and each bit doubles the odds."
  </p>
  <div class="examples">
    <Example fall={3} figure="+3">
      "Each step down is a bit for forward. A step is half a grain."
    </Example>
    <Example fall={-1} figure="−1">"Each step up is a bit for backward."</Example>
    <Example fall={1} figure="+2" has_current>
      "The current adds a bit, or takes one from a hop against it."
    </Example>
  </div>
  <p>
    "The "<strong>"ideal observer"</strong>" goes by the hops alone. It adds them up, and calls "
    "the way that the total points. Even so, it's wrong about one clip in three at 1 bit, and one "
    "in seventeen at 4. Those clips are "<strong>"flukes"</strong>", where the grains did the "
    "less likely thing."
  </p>
  <p>
    "Follow the evidence and the next clip holds less of it. Sometimes the hops cancel out exactly, "
    "and those clips never count. The water is frozen in every clip, so only the grains can tell you. "
    "A grain in the air has a streak, which shows its path just ahead and just behind, so it looks "
    "the same either way."
  </p>
  <p>
    "Your "<strong>"threshold"</strong>" is the evidence at which you're right three times in "
    "four, so lower is keener. One game places it only roughly. Your "<strong>"level"</strong>" is "
    "worked out the same way, but from all the calls of your latest five games that found a "
    "threshold, or as many as you have. Practice and clips with no evidence never change it."
  </p>
  <p>
    "A game's "<strong>"warm-up"</strong>" counts toward neither figure. It's any calls before "
    "your first three running that follow the evidence, so long as those begin by clip 6."
  </p>
}

// One hop to the right, which falls this many steps. A step is 10 units of the drawing.
view Example(fall: Int, figure: Str, has_current: Bool = false, children: view()) {
  live from = 45 - 5 * fall
  live to = 45 + 5 * fall

  <figure>
    <svg
      viewBox="0 0 120 84"
      aria-hidden="true"
      class={if fall > 0 { "way-forward" } else { "way-backward" }}
    >
      if has_current {
        <path class="current" d="M12 20l5 5-5 5M20 45l5 5-5 5M96 50l5 5-5 5"/>
      }
      <circle class="ghost-grain" cx="46" cy={@from} r="9"/>
      for below in 1..=3 {
        <circle cx="46" cy={@from + 20 * below} r="9.5"/>
        <circle cx="64" cy={@to + 20 * below} r="9.5"/>
      }
      <circle class="hopper" cx="64" cy={@to} r="9.5"/>
      <path d="M46 {@from}Q58 {min(@from, @to) - 30} 64 {@to - 12}"/>
      <text x="94" y="28">{figure}</text>
    </svg>
    <figcaption>children()</figcaption>
  </figure>
}
