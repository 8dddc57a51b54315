// Takes, games and records for tests to work on. None of these needs a page.
import random
import time { Date }
import ../bed { Bed, Move }
import ../clip { Clip, Direction, favored }
import ../game { Game, peek }
import ../records { Records }
import ../scorecard { Answer, Scorecard }
import ../take { Take }
import ../water { Water }

// The top grain falls three steps and then one more, both with the current. Then it climbs back a
// step.
pub fn tumble() -> Take {
  var tumbling = Take(Bed { columns: [[1, 2, 3, 4], [5], [6]] }, Water { lip: 0 })
  tumbling.add(Move { from: 0, to: 1 }, 0.25)
  tumbling.add(Move { from: 1, to: 2 }, 0.5)
  tumbling.add(Move { from: 2, to: 1 }, 0.875)
  tumbling
}

// The call of a player who follows the evidence of a clip that has at least `senses` bits, and goes
// against the rest.
pub fn call_for(game: Game, senses: Int) -> Direction {
  evidence = peek(game).evidence()
  best = favored(evidence) else Direction.forward
  if evidence.abs() >= senses { best } else { best.opposite() }
}

// A whole game by that player.
pub fn played(seed: Int, senses: Int) -> Game {
  var game = Game(seed)
  while not game.is_over() {
    game.advance()
    game.call(call_for(game, senses))
  }

  game
}

// F is Forward, and B is Backward.
pub fn calls_in(letters: Str) -> List<Direction> {
  letters.bytes.map(letter => if letter == 'F' { Direction.forward } else { Direction.backward })
}

// The usual game, on ledge 11. It scores 16 of 20, and gives 5.9 bits.
pub const usual_calls = "BBFBBFBBBBBFBBBFFFBBBB"

pub fn answers_to(ledge: Int, letters: Str) -> List<Answer> {
  var game = Game(ledge)
  for call in calls_in(letters) {
    game.advance()
    game.call(call)
  }

  game.answers()
}

// A ledge whose first clip runs this way.
pub fn ledge_opening(direction: Direction) -> Int {
  var ledge = 0
  while peek(Game(ledge)).direction != direction { ledge += 1 }

  ledge
}

// The clip with this number on ledge 11, for a player who senses 6 bits.
pub fn clip_at_six(number: Int) -> Clip {
  played(11, 6).rounds.filter(round => round.answer.evidence != 0)[number - 1].clip
}

// Twenty calls by someone who misjudges each clip's evidence by a normal error of this many bits.
// That's not the shape that the estimate assumes, just as a person's errors won't be.
pub fn noisy_card(error: F64, seed: Int) -> Scorecard {
  var card = Scorecard(), rng = random.new(seed)
  for _ in 0..20 {
    evidence = card.wanted()
    is_followed = F64(evidence) + error * rng.normal() > 0.0
    card.record(Answer {
      evidence,
      truth: :forward,
      call: if is_followed { :forward } else { :backward },
    })
  }

  card
}

pub const new_year = Date { year: 2027, month: 1, day: 1 }

// Adds a whole game by a player who senses this many bits.
pub fn add_game(edit records: Records, ledge: Int, senses: Int) {
  add_answers(edit records, ledge, played(ledge, senses).answers())
}

// Makes each of these calls in turn, as one tab would.
pub fn add_answers(edit records: Records, ledge: Int, answers: [Answer]) {
  var seen = records.begin(ledge, answers[0])
  for answer in answers[1..] {
    expect records.go_on(seen, answer, new_year)
    seen = seen.after(answer)
  }
}

// A game for each of these, on ledges from 11 up, by a player who senses that many bits.
pub fn records_at(senses: [Int]) -> Records {
  var records = Records()
  for i, bits in senses { add_game(edit records, 11 + i, bits) }

  records
}
