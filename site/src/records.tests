import ./game { played }
import ./wording { rough }

pub const new_year = Date { year: 2027, month: 1, day: 1 }

// Adds a whole game that follows the evidence of each clip with at least this many bits.
pub fn add_game(edit records: Records, ledge: Int, senses: Int) {
  records.add(ledge, played(ledge, senses).answers(), new_year, is_practice: false)
}

test "the best is the lowest threshold, and a game without one still counts as played" {
  var records = Records {}
  add_game(edit records, 13, 1000)
  expect (records.games, records.best) == (1, none)
  for (ledge, senses) in [(12, 12), (11, 6), (14, 20), (15, 1000)] {
    add_game(edit records, ledge, senses)
  }

  expect records.games == 5 and records.best.map(rough) == "5.9"
  expect records.listed.map(game => game.ledge) == [13, 12, 11, 14, 15]
}

test "the latest 100 games are listed, and one that drops off still counts toward the best" {
  var records = Records {}
  add_game(edit records, 11, 6)
  duller = played(12, 12).answers()
  for _ in 2..=100 { records.add(12, duller, new_year, is_practice: false) }

  expect records.listed.map(game => game.number) == List.filled_by(100, i => i + 1)
  add_game(edit records, 12, 12)
  expect records.listed.map(game => game.number) == List.filled_by(100, i => i + 2)
  expect records.games == 101 and records.best.map(rough) == "5.9"
}

test "the numbering goes on from games that were saved before there was a list" {
  var records = json.decode<Records>(`{"games":3,"best":4.0,"ledges":[11]}`)
  add_game(edit records, 12, 12)
  expect records.listed.map(game => game.number) == [4]
  expect (records.best, records.ledges) == (4.0, [11])
}

test "the last 200 ledges are remembered, and playing one again makes it the latest" {
  var records = Records {}
  for ledge in 1..=200 { expect not records.note_ledge(ledge) }

  expect records.note_ledge(1) and records.note_ledge(1)
  expect not records.note_ledge(201)
  expect records.ledges == List.filled_by(198, i => i + 3) + [1, 201]
}
