// Until a clip is called, only its picture may tell the player anything about it.
import test_tabs { BrowserTab, css, wait }
import ./clip { Direction }
import ./game { Game, peek }
import ./helpers/samples { call_for, ledge_opening }
import ./helpers/visit { advance_both, call_both, start_game }

with test_tabs

const sources = embed "../src/"
const style_sheet: [u8] = embed "../style.css"

// A test can't list an element's attributes, so it asks about every word in the page's code and
// its styles. These others are ones that a person could notice, and that Stet's own parts may set.
const usual_attributes = [
  "id", "class", "style", "title", "hidden", "disabled", "autofocus", "tabindex", "dir", "role",
  "alt", "src", "href", "value", "max", "width", "height", "viewBox", "transform", "d", "points",
  "x", "y", "cx", "cy", "r", "fill", "stroke", "opacity", "aria-label", "aria-description",
  "aria-valuetext", "aria-pressed", "aria-hidden", "aria-live", "aria-busy",
]

const possible_attributes = every_word()

fn every_word() -> List<Text> {
  var code = concat([style_sheet, " ", usual_attributes.join(" ")])
  for (name, bytes) in sources {
    if name.ends_with(".stet") { code.extend(bytes) }
  }

  for edit byte in code {
    if byte is not 'a'..='z' | 'A'..='Z' | '0'..='9' | '-' | '_' { byte = ' ' }
  }

  var names = Set<Text>()
  for word in code.words() {
    if word[0] is 'a'..='z' | 'A'..='Z' { names.add(word.utf8_lossy()) }
  }

  names.keys()
}

// Those of these attributes that the element or any inside it has. Halving takes few questions.
fn attributes_in(tab: BrowserTab, root: Str, names: [Text]) -> List<Text> {
  has_one = ":is({names.map(name => "[{name}]").join(",")})"
  if tab.count(css("{root}{has_one}, {root} {has_one}")) == 0 { return [] }
  if names.size == 1 { return [names[0]] }
  half = names.size / 2
  attributes_in(tab, root, names[..half]) + attributes_in(tab, root, names[half..])
}

// A line for this element and each one inside it, with its text and its attributes. It leaves out
// any that match `except`, and what's inside those.
fn markup(tab: BrowserTab, root: Str, except: Str = ".nothing") -> List<Text> {
  in_use = attributes_in(tab, root, possible_attributes)
  var lines = List<Text>(), waiting: List<Text> = [root]
  while waiting.pop() is some(path) {
    if tab.count(css("{path}:not({except})")) == 0 { continue }
    values = in_use.filter_map(name => tab.attribute(css(path), name).map(it => "{name}={it}"))
    words = tab.texts(css("{path}:not(input, :has({except}))"))
    lines.push("{path} {values.join(" ")} {words.join("")}")
    for child in 1..=tab.count(css("{path} > *")) { waiting.push("{path} > :nth-child({child})") }
  }

  lines
}

// The page as a clip begins, partway through, at its end and as it's watched again, and last as
// it's reviewed.
fn first_clip_on(ledge: Int) -> List<List<Text>> {
  tab = start_game(ledge, browser: "for {ledge}")
  var seen = List<List<Text>>()
  for time in [0s, 1s, 3s] {
    wait(time)
    seen.push(markup(tab, "body") + [tab.title()])
  }

  tab.click("Watch again")
  seen.push(markup(tab, "body"))
  tab.click("Forward")
  seen.push(markup(tab, "body"))
  tab.close()
  seen
}

test "the page is the same for a forward clip and a backward one, until they're called" {
  set_time_limit(180s)
  (one, other) = (ledge_opening(:forward), ledge_opening(:backward))
  expect peek(Game(one)).filmed.evidence() != peek(Game(other)).filmed.evidence()
  (forward, backward) = (first_clip_on(one), first_clip_on(other))
  for moment in 0..4 { expect forward[moment] == backward[moment] }

  expect forward[4] != backward[4]
}

// Reading the markup is slow, so that's done for just the first clip of each kind.
test "a new clip changes only its number on the page, even if it's blank or a fluke" {
  set_time_limit(180s)
  tab = start_game(8)
  var twin = Game(8), kinds = Set<(Int, Direction)>()
  first = markup(tab, "body", except: ".tally")
  loop {
    call_both(tab, edit twin, call_for(twin, 0))
    if twin.is_over() { break }
    var ahead = copy twin
    ahead.advance()
    kind = (peek(ahead).filmed.evidence().clamp(-1, 1), peek(ahead).direction)
    tally = if kinds.has(kind) { none } else { some(markup(tab, ".tally")) }
    advance_both(tab, edit twin)
    before = tally else continue
    kinds.add(kind)
    heading = "Clip {twin.card.answers.size + 1} of"
    expect markup(tab, ".tally") == before
    expect markup(tab, "body", except: ".tally")
      == first.map(it => it.replace("Clip 1 of", heading))
  }

  // A fluke, a blank and an ordinary clip were each seen running both ways.
  expect kinds.size == 6
}
