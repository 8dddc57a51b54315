import ./clip { favored }
import ./threshold
import ./helpers/measures { hesitation, lateness, share_above_zero }
import ./helpers/samples { played }

// Only a test may look at a clip before it's called. This isn't in helpers/, since the clip is
// private.
pub fn peek(game: Game) -> Frozen<Clip> { game.clip }

test "a game opens with a large collapse" {
  game = Game(each(0..30))
  expect game.clip.evidence().abs() >= 150
}

test "clips fade to a single bit for someone who reads them all, and blank ones are extra" {
  game = played(each(0..4), 1)
  expect game.card.answers.size == 20
  expect game.card.answers[12..].all(answer => answer.bits() == 1)
  expect game.card.player_score() == game.card.ideal_score()
  expect game.card.answers == game.answers().filter(it => it.evidence != 0)
}

test "clips stay near the limit of what a player can sense" {
  game = played(each(0..4), 8)
  expect game.card.answers[8..].all(answer => 4 <= answer.bits() <= 20)
}

test "clips stay obvious to the end for someone who misses them all" {
  game = played(each(0..3), 1000)
  expect game.card.answers.all(answer => answer.bits() >= 150)
}

test "someone who senses only large collapses is still told their threshold" {
  found = threshold.estimate(played(each(0..3), 60).card) else panic("there's an estimate")
  expect 30.0 < found.likeliest.threshold() < 120.0
}

test "some clips are blank, but never early on or twice running, and half are reversed" {
  games = List.filled_by(10, seed => played(seed, 4))
  for game in games {
    is_blank = game.rounds.map(round => round.answer.evidence == 0)
    expect not is_blank[..5].has(true)
    for i in 1..is_blank.size { expect not (is_blank[i - 1] and is_blank[i]) }
  }

  answers = games.flat_map(game => game.answers())
  expect 10 <= answers.count(answer => answer.evidence == 0) <= 40
  reversed = answers.count(answer => answer.truth == :backward)
  expect (F64(reversed) / F64(answers.size)).is_near(0.5, 0.1)
}

test "a second call changes nothing, and nor does moving on before a call or after the end" {
  var game = Game(1)
  game.advance()
  expect game.clip == Game(1).clip
  game.call(:forward)
  game.call(:backward)
  expect game.rounds.map(round => round.answer.call) == [:forward]

  var finished = played(1, 1)
  finished.advance()
  expect finished.answer is not none
}

test "every clip of a game has the grains that the ledge began with" {
  grains = falls.fresh_ledge().columns.flat_map(column => column).sorted()
  for round in played(2, 6).rounds {
    expect round.clip.shown().closing().columns.flat_map(column => column).sorted() == grains
  }
}

// Whether a share is within three and a half standard errors of a half.
fn is_about_half(flags: [Bool]) -> Bool {
  F64(2 * flags.count(it => it) - flags.size).abs() <= 3.5 * F64(flags.size).sqrt()
}

test "every kind of clip runs backward about half the time, whatever came before it" {
  set_time_limit(120s)
  games = List.filled_by(60, seed => played(seed, 1 + seed % 5).rounds)
  clips = games.flat_map(rounds => rounds.map(round => round.clip))
  kinds = [
    clips.filter(clip => clip.filmed.evidence() < 0),
    clips.filter(clip => clip.filmed.evidence() == 0),
    clips.filter(clip => 1 <= clip.filmed.evidence() <= 6),
    clips.filter(clip => clip.filmed.evidence() > 6),
    games.map(rounds => rounds[0].clip),
  ]
  for kind in kinds {
    expect kind.size >= 60 and is_about_half(kind.map(clip => clip.direction == :backward))
  }

  expect is_about_half(
    List.filled_by(clips.size - 1, i => clips[i].direction == clips[i + 1].direction)
  )
}

// Every take that's used in these games. Their players sense from 1 to 6 bits, so most are faint.
fn takes_of_games(count: Int) -> List<Take> {
  List
    .filled_by(count, seed => played(seed, 1 + seed % 6).rounds)
    .flat_map(rounds => rounds.map(round => round.clip.filmed))
}

// The page quotes these odds, so they have to hold after all of the game's own choosing. Each count
// may be off by three and a half standard errors, and a count of none would be off by more.
test "in whole games, the evidence is right as often as its odds say" {
  set_time_limit(300s)
  evidence = takes_of_games(200).map(filmed => filmed.evidence())
  for (bits, one_in) in [(1, 3.0), (2, 5.0), (3, 9.0), (4, 17.0)] {
    expected = F64(evidence.count(it => it.abs() == bits)) / one_in
    leeway = 3.5 * (expected * (1.0 - 1.0 / one_in)).sqrt()
    expect leeway < expected
    expect F64(evidence.count(it => it == -bits)).is_near(expected, leeway)
  }
}

// Guessing would be off by 0.01 or so. Real hops come a little early, which is worth up to 0.04.
test "in whole games, the timing of a faint take's hops doesn't mark its start" {
  set_time_limit(300s)
  faint = takes_of_games(120).filter(filmed => filmed.evidence().abs() <= 8)
  expect faint.size >= 1500
  expect share_above_zero(faint.map(hesitation)).is_near(0.5, 0.06)
  expect share_above_zero(faint.map(lateness)).is_near(0.5, 0.06)
}

// Plays a game as `played` does, but gets each blank clip right, or else each one wrong.
fn played_with_blanks(seed: Int, is_right: Bool) -> Game {
  var game = Game(seed)
  while not game.is_over() {
    game.advance()
    guess = if is_right { game.clip.direction } else { game.clip.direction.opposite() }
    game.call(favored(game.clip.evidence()) else guess)
  }

  game
}

test "missing every blank clip gives the same clips and the same card as getting them all right" {
  seed = each(2, 7, 8)
  (lucky, unlucky) = (played_with_blanks(seed, true), played_with_blanks(seed, false))
  expect lucky.answers() != unlucky.answers()
  expect lucky.rounds.map(round => round.clip) == unlucky.rounds.map(round => round.clip)
  expect lucky.card == unlucky.card
}

// Otherwise a clip that opens on the picture that the last one closed on must be running forward.
test "time passes between clips, even once the ledge is half worn" {
  takes = played(15, 1).rounds.map(round => round.clip.filmed)
  expect takes[..takes.size - 1].any(filmed => filmed.water.lip <= falls.ledge_width / 2)
  for i in 1..takes.size { expect takes[i].opening() != takes[i - 1].closing() }
}

// How many columns have a different grain on top in the two beds.
fn changes(one: Bed, other: Bed) -> Int {
  List.filled_by(falls.width, i => one.columns[i].last() != other.columns[i].last()).count(it => it)
}

test "whoever plays, each clip opens on a bed that's far from the last clip's, at either end" {
  set_time_limit(120s)
  takes = played(each(0..12), each(1, 4, 12, 40)).rounds.map(round => round.clip.filmed)
  for i in 1..takes.size {
    for earlier in [takes[i - 1].opening(), takes[i - 1].closing()] {
      expect changes(earlier, takes[i].opening()) >= 20
    }
  }
}

// A number that changes if any hop of any clip does, or its time or the grain that makes it.
fn fingerprint(game: Game) -> Int {
  var print = 0
  for round in game.rounds {
    shown = round.clip.shown()
    for i, hop in shown.hops {
      when = (hop.time * 1e6).round().to_int_clamped()
      for part in [shown.stills[i].mover(hop.move), hop.move.from, hop.move.to, when] {
        print = (print * 31 + part) % 1_000_000_007
      }
    }
  }

  print
}

// Links are shared, and ledges are remembered by their numbers. So if this fails, mend the code.
test "a ledge and its calls give the clips, scores and threshold that they always have" {
  (ledge, senses, print, scores, bits) = each(
    (11, 6, 192_134_175, (16, 20), "5.9"),
    (11, 1, 533_553_275, (17, 17), "1.7"),
    (0, 60, 929_255_749, (14, 20), "75.4"),
  )
  game = played(ledge, senses)
  found = threshold.estimate(game.card) else panic("there's an estimate")
  expect fingerprint(game) == print
  expect (game.card.player_score(), game.card.ideal_score()) == scores
  expect found.likeliest.threshold().to_fixed(1) == bits
}
