import ./wording { rough }
import ./helpers/samples { add_game, new_year, played }

// The first game sets the best. The rest are only copies, since a hundred would be slow to play.
// This and `with_saved_best` aren't in helpers/, since they reach what's private to the records.
pub fn hundred_games() -> Records {
  var records = Records {}
  add_game(edit records, 11, 6)
  others = [20, 12, 40, 1000, 9].map(senses => played(12, senses).answers())
  for i in 0..99 { records.add(12, others[i % 5], new_year, is_practice: false) }

  records
}

test "the best is the lowest threshold, and a game without one still counts as played" {
  var records = Records {}
  add_game(edit records, 13, 1000)
  expect (records.games, records.saved_best) == (1, none)
  for (ledge, senses) in [(12, 12), (11, 6), (14, 20), (15, 1000)] {
    add_game(edit records, ledge, senses)
  }

  expect records.games == 5 and records.saved_best.map(rough) == "5.9"
  expect records.listed.map(game => game.ledge) == [13, 12, 11, 14, 15]
}

test "the latest 100 games are listed, and one that drops off still counts toward the best" {
  var records = hundred_games()
  expect records.listed.map(game => game.number) == List.filled_by(100, i => i + 1)
  add_game(edit records, 12, 12)
  expect records.listed.map(game => game.number) == List.filled_by(100, i => i + 2)
  expect records.games == 101 and records.saved_best.map(rough) == "5.9"
}

// Before warm-ups were left out, the page might have saved a higher best than its list now gives.
pub fn with_saved_best(records: Records, bits: F64?) -> Records {
  Records { ..records, saved_best: bits }
}

test "a saved best is kept unless a listed game is lower, even once that game drops off the list" {
  saved = each<F64?>(none, 4.0, 127.0)
  expected = if saved == 4.0 { "4.0" } else { "5.9" }
  var records = with_saved_best(hundred_games(), saved)
  expect records.best().map(rough) == expected
  add_game(edit records, 13, 1000)
  expect records.listed[0].number == 2 and records.best().map(rough) == expected
}

test "the numbering goes on from games that were saved before there was a list" {
  var records = json.decode<Records>(`{"games":3,"best":4.0,"ledges":[11]}`)
  add_game(edit records, 12, 12)
  expect records.listed.map(game => game.number) == [4]
  expect (records.saved_best, records.ledges) == (4.0, [11, 12])
}

test "the last 200 ledges are remembered, and playing one again makes it the latest" {
  var records = Records {}
  for ledge in 1..=200 { expect not records.note_ledge(ledge) }

  expect records.note_ledge(1) and records.note_ledge(1)
  expect not records.note_ledge(201)
  expect records.ledges == List.filled_by(198, i => i + 3) + [1, 201]
}

// What any of three tabs may do. A run of calls is long enough that a few of them finish a game.
type Tab = first | second | third
type Step = start(Tab, Bool) | resume(Tab) | call(Tab, Bool) | run(Tab) | reload(Tab)

// The plain version numbers every game that's ever started, and forgets nothing.
data PlainGame {
  ledge: Int,
  is_practice: Bool = false,
  answers: List<Answer> = [],
  is_given_up: Bool = false,
}

data PlainTab { game: Int, calls: Int, seen: Sitting? }

fn PlainGame.is_over(self) -> Bool { @answers.count(it => it.evidence != 0) == 20 }

fn PlainGame.is_open(self) -> Bool {
  not @answers.is_empty() and not @is_over() and not @is_given_up
}

fn call_in_both(
  edit records: Records,
  edit games: List<PlainGame>,
  edit tab: PlainTab,
  answer: Answer,
) {
  game = copy games[tab.game]
  if game.is_over() and tab.calls == game.answers.size { return }
  if tab.seen is some(seen) {
    expected: Stop? = if game.is_given_up {
      :given_up
    } else if tab.calls < game.answers.size {
      :gone_on
    } else {
      none
    }

    expect records.stop_for(seen, true) == expected
    expect records.go_on(seen, answer, new_year) == (expected is none)
    if expected is not none { return }
    tab.seen = seen.after(answer)
  } else {
    tab.seen = records.begin(game.ledge, answer)
    games[tab.game].is_practice =
      games.any(it => it.ledge == game.ledge and not it.answers.is_empty())
    for edit other in games {
      if other.is_open() { other.is_given_up = true }
    }
  }

  games[tab.game].answers.push(answer)
  tab.calls += 1
}

test "however three tabs take turns, the records agree with a plain list of games" (
  steps: List<Step>,
) {
  var records = Records {}, games = List<PlainGame>(), tabs: List<PlainTab?> = [none, none, none]
  right = Answer { evidence: 5, truth: :forward, call: :forward }
  for step in [Step.start(:first, true), :run(:first), :resume(:second)] + steps {
    match step {
      :start(tab, is_new) => {
        games.push(PlainGame { ledge: if is_new { games.size } else { 0 } })
        tabs[Int(tab)] = PlainTab { game: games.size - 1, calls: 0, seen: none }
      }
      :resume(tab) => if games.find_where(it => it.is_open()) is some(game) {
        tabs[Int(tab)] = PlainTab {
          game,
          calls: games[game].answers.size,
          seen: records.unfinished,
        }
      }
      :call(tab, is_blank) => if edit tabs[Int(tab)] is some(open) {
        call_in_both(edit records, edit games, edit open, Answer {
          ..right,
          evidence: if is_blank { 0 } else { -5 },
        })
      }
      :run(tab) => if edit tabs[Int(tab)] is some(open) {
        for _ in 0..10 { call_in_both(edit records, edit games, edit open, right) }
      }
      :reload(tab) => {
        tabs[Int(tab)] = none
        records = json.decode<Records>(json.encode(records))
      }
    }

    open = games.filter(it => it.is_open()).map(it => (it.ledge, it.is_practice, it.answers))
    expect open.size <= 1
    expect records.unfinished.map(it => (it.ledge, it.is_practice, it.answers)) == open.first()
    counted = games.filter(it => it.is_over() and not it.is_practice)
    expect records.games == counted.size
    expect records.listed.map(it => (it.ledge, it.answers)).sorted_by(it => it.0)
      == counted.map(it => (it.ledge, it.answers)).sorted_by(it => it.0)
  }
}
