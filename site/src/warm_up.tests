import test_tabs { BrowserTab, css }
import ./level { level_of }
import ./records { Listed, Records, with_saved_best }
import ./scorecard { card_of }
import ./helpers/reading { rows_in, standing_in }
import ./helpers/samples { add_answers, answers_to, new_year, noisy_card }
import ./helpers/visit { load_game, make_calls, open_with, start_game, wait_for_replay }

// On ledge 11, this misses two clips, and then reads every clip of 6 bits or more.
const slow_start = "FBFFFBBFFFBBBBBFBBBBFBB"

fn says_warm_up(tab: BrowserTab, calls: Str) -> Bool {
  tab.texts(css(".warm-up")) == ["It leaves out a warm-up of {calls} at the start."]
}

test "a slow start spoils neither a game's threshold, nor the level, nor the best" with test_tabs {
  set_time_limit(180s)
  tab = start_game(11)
  make_calls(tab, slow_start)
  expect tab.texts(css(".scores dd")) == ["16 of 20", "19 of 20"]
  expect tab.texts(css("h2")) == ["You sense time's direction at about 6.8 bits."]
  expect tab.has_text(css(".range"), "between 3.9 and 19 bits") and says_warm_up(tab, "2 calls")
  expect tab.count(css(".history tbody tr")) == 23 and tab.count(css(".dot")) == 23
  tab.click("Challenge a friend")
  expect (tab.copied() else "").contains("at about 6.8 bits.")

  load_game(tab, 12)
  make_calls(tab, "BBFBBBBBBBFFBBFFBBFFFB")
  expect tab.texts(css("h2")) == ["You sense time's direction at about 11 bits."]
  expect tab.has_text(css(".range"), "between 6.3 and 32 bits") and says_warm_up(tab, "3 calls")
  expect standing_in(tab) == [
    "8.7 bits",
    "Probably between 5.4 and 16, from 2 games.",
    "Your best, after 2 games, is 6.8 bits.",
  ]
}

test "someone who misses four clips and then reads sixteen is told their threshold" with test_tabs {
  set_time_limit(180s)
  tab = start_game(11)
  make_calls(tab, "FBBBFFBFBBFFFBFBFBBBFFB")
  expect tab.texts(css(".scores dd"))[0] == "15 of 20"
  expect tab.texts(css("h2")) == ["You sense time's direction at about 1.7 bits."]
  expect tab.has_text(css(".range"), "between 1.7 and 2.2 bits") and says_warm_up(tab, "4 calls")
}

test "a warm-up of one call is spoken of in the singular" with test_tabs {
  set_time_limit(180s)
  tab = start_game(11)
  make_calls(tab, "FFBFBFBBBBBFFBBBFFFFFFB")
  expect tab.texts(css(".scores dd"))[0] == "16 of 20"
  expect tab.texts(css("h2")) == ["You sense time's direction at about 5.9 bits."]
  expect tab.has_text(css(".range"), "between 3.7 and 13 bits") and says_warm_up(tab, "1 call")
}

test "a game that was listed before this rule follows it too, and so does the best" with test_tabs {
  var records = Records()
  add_answers(edit records, 11, answers_to(11, slow_start))
  tab = open_with(with_saved_best(records, 127.0))
  tab.click("Your record")
  expect rows_in(tab) == ["1 Jan 1, 2027 16 19 6.8 bits"]
  expect standing_in(tab) == [
    "6.8 bits",
    "Probably between 3.9 and 19, from 1 game.",
    "Your best, after 1 game, is 6.8 bits.",
  ]
}

// The results of a listed game on ledge 11 that had these calls.
fn open_results(letters: Str) -> BrowserTab {
  var records = Records()
  add_answers(edit records, 11, answers_to(11, letters))
  tab = open_with(records)
  tab.click("Your record")
  tab.click("Open game 1")
  wait_for_replay()
  tab
}

test "results with a threshold say how many calls were a warm-up, if any were" with test_tabs {
  set_time_limit(120s)
  (letters, calls, bits, range) = each(
    ("FFFFBBBBBFBBBFBBBFBBBBF", "3 calls", "15", "7.4 and 45"),
    ("FBBBBBFBFBFBBFBBBBFFB", "5 calls", "9.5", "4.5 and 35"),
    ("BBFBBFBBBBBFBBBFFFBBBB", "", "5.9", "3.7 and 12"),
  )
  tab = open_results(letters)
  expect tab.texts(css("h2")) == ["You sense time's direction at about {bits} bits."]
  expect tab.has_text(css(".range"), "between {range} bits")
  expect if calls == "" { not tab.screen().contains("warm") } else { says_warm_up(tab, calls) }
}

test "results with no threshold say why, and nothing of a warm-up" with test_tabs {
  set_time_limit(120s)
  (letters, calls) = each(("FBBBBFBFFFFFFBBFFFBB", 0), ("FFBFFFBBFFBBBBFFFBFFF", 1))
  expect length(card_of(answers_to(11, letters))) == calls
  tab = open_results(letters)
  expect tab.texts(css("h2")) == ["Time's direction got away from you."]
  expect tab.has_text(
    css(".finding"),
    "You missed too many of the clearer clips to say how much evidence you need.",
  )
  expect not tab.screen().contains("warm")
}

// Calls on clips of this much evidence, where + follows it, - goes against it, and 0 is a blank.
fn calls_at(bits: Int, signs: Str) -> List<Answer> {
  signs.bytes.map(sign => Answer {
    evidence: if sign == '0' { 0 } else { bits },
    truth: :forward,
    call: if sign == '+' { :forward } else { :backward },
  })
}

// Every way to make this many calls.
fn all_signs(calls: Int) -> List<Text> {
  if calls == 0 { return [""] }
  all_signs(calls - 1).flat_map(signs => ["{signs}+", "{signs}-"])
}

// Every start of up to five clips that ends in a miss, and has no three good calls running.
fn slow_starts() -> List<Text> {
  [1, 2, 3, 4, 5].flat_map(all_signs).filter(it => it.ends_with("-") and not it.contains("+++"))
}

fn listed_with(answers: [Answer]) -> Listed {
  Listed { number: 1, day: new_year, ledge: 1, answers }
}

test "whatever is called before a player finds their feet, their threshold and level are the same" (
  seed: u8,
  first_bits: u8,
) {
  settled = calls_at(90, "+0++") + noisy_card(10.0, seed).answers[..12]
  expected = listed_with(settled)
  for signs in slow_starts() {
    game = listed_with(calls_at(1 + Int(first_bits), "{signs}0") + settled)
    expect game.estimate() == expected.estimate()
    expect level_of([expected, game, game]) == level_of([expected, expected, expected])
  }
}

test "the warm-up is what comes before the first three good calls running, if they begin by clip 6" {
  for signs in [0, 1, 2, 3, 4, 10].flat_map(all_signs) {
    start = signs.find_bytes("+++") else 0
    expected = if start < 6 { start } else { 0 }
    expect length(card_of(calls_at(8, signs))) == expected
    expect length(card_of(calls_at(8, signs.replace("+", "0+").replace("-", "0-")))) == expected
  }
}

test "a fluke is a good call if it was followed, and a lucky call isn't" {
  flukes = calls_at(2, "-+++").map(answer => Answer { ..answer, truth: :backward })
  expect length(card_of(flukes)) == 1
}
