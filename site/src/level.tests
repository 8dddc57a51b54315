import ./threshold { Observer }
import ./wording { rough }
import ./helpers/samples { records_at }

fn figures(listed: [Listed]) -> Text {
  level = level_of(listed) else return "none"
  found = level.estimate
  range = "{rough(found.keenest.threshold())} to {rough(found.dullest.threshold())}"
  "{rough(found.likeliest.threshold())}, {range}, from {level.games}"
}

test "with fewer than five games, the level is from those that found a threshold" {
  expect figures([]) == "none"
  expect figures(records_at([1000]).listed) == "none"
  expect figures(records_at([6]).listed) == "5.9, 3.7 to 12, from 1"
  expect figures(records_at([6, 12]).listed) == "9.5, 6.3 to 16, from 2"
  expect figures(records_at([6, 12, 1000]).listed) == "9.5, 6.3 to 16, from 2"
}

test "the level is from the latest five games that found a threshold" {
  listed = records_at(List.filled(5, 20) + List.filled(5, 6) + [1000]).listed
  expect figures(listed[..5]) == "22, 17 to 29, from 5"
  expect figures(listed[..9]) == "10, 8.0 to 16, from 5"
  expect figures(listed[..10]) == "5.9, 4.7 to 7.4, from 5"
  expect figures(listed[..7] + listed[10..] + listed[7..10]) == "5.9, 4.7 to 7.4, from 5"
}

test "calls on blanks make no difference to the level" {
  listed = records_at([6, 12, 4]).listed
  var flipped = copy listed
  for edit game in flipped {
    for edit answer in game.answers {
      if answer.evidence == 0 { answer.call = answer.call.opposite() }
    }
  }

  expect flipped != listed and level_of(flipped) == level_of(listed)
}

fn change_at(senses: [Int]) -> Change? { progress_of(records_at(senses).listed)?.change }

test "progress compares the latest five games with the five before, once ten found a threshold" {
  set_time_limit(120s)
  (keen, dull) = (List.filled(5, 6), List.filled(5, 20))
  expect change_at(dull + keen[..4]) is none
  expect change_at(dull + keen[..4] + [1000]) is none
  expect change_at(dull + keen) == :keener
  expect change_at(keen + dull) == :duller
  expect change_at(keen + keen) == :unclear
  expect change_at([1, 1, 1] + dull + [1000] + keen + [1000]) == :keener
  expect change_at(dull + keen + keen) == :unclear
}

fn spanning(low: F64, high: F64) -> Estimate {
  keenest = Observer { blur: low }
  Estimate { keenest, likeliest: keenest, dullest: Observer { blur: high } }
}

test "ranges that overlap or touch aren't clearly apart, even if they touch only as they're shown" {
  expect is_clearly_below(spanning(2.0, 4.0), spanning(4.4, 9.0))
  expect not is_clearly_below(spanning(2.0, 4.0), spanning(4.0, 9.0))
  expect not is_clearly_below(spanning(2.0, 5.0), spanning(4.0, 9.0))
  expect not is_clearly_below(spanning(4.4, 9.0), spanning(2.0, 4.0))

  // Both of these ends are shown as 1.7.
  expect not is_clearly_below(spanning(0.125, 0.25), spanning(0.28, 1.0))
}
