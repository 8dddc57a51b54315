import ./records { Records, add_game }
import ./scorecard { Answer }
import ./wording { rough }

// A game for each of these, on ledges from 11 up, by a player who senses that many bits.
pub fn records_at(senses: [Int]) -> Records {
  var records = Records {}
  for i, bits in senses { add_game(edit records, 11 + i, bits) }

  records
}

fn figures(listed: [Listed]) -> Text {
  level = level_of(listed) else return "none"
  found = level.estimate
  range = "{rough(found.keenest.threshold())} to {rough(found.dullest.threshold())}"
  "{rough(found.likeliest.threshold())}, {range}, from {level.games}"
}

test "with fewer than five games, the level is from those that found a threshold" {
  expect figures([]) == "none"
  expect figures(records_at([1000]).listed) == "none"
  expect figures(records_at([6]).listed) == "5.9, 3.7 to 12, from 1"
  expect figures(records_at([6, 12]).listed) == "9.5, 6.3 to 16, from 2"
  expect figures(records_at([6, 12, 1000]).listed) == "9.5, 6.3 to 16, from 2"
}

test "the level is from the latest five games that found a threshold" {
  listed = records_at(List.filled(5, 20) + List.filled(5, 6) + [1000]).listed
  expect figures(listed[..5]) == "22, 17 to 29, from 5"
  expect figures(listed[..9]) == "10, 8.0 to 16, from 5"
  expect figures(listed[..10]) == "5.9, 4.7 to 7.4, from 5"
  expect figures(listed[..7] + listed[10..] + listed[7..10]) == "5.9, 4.7 to 7.4, from 5"
}

test "calls on blanks make no difference to the level" {
  listed = records_at([6, 12, 4]).listed
  var flipped = copy listed
  for edit game in flipped {
    for edit answer in game.answers {
      if answer.evidence == 0 { answer.call = answer.call.opposite() }
    }
  }

  expect flipped != listed and level_of(flipped) == level_of(listed)
}
