// What's remembered from one visit to the next.
import json { Json }
import time { Date }
import ./game
import ./scorecard { Answer, card_of, next_clip_number }
import ./threshold { Estimate }

const most_ledges = 200
const most_listed = 100
const most_given_up = 200

// A finished game. Its answers give its figures at once, and with its ledge they give its clips.
pub data Listed { number: Size, day: Date, ledge: Int, answers: List<Answer> }
pub Listed is Json

pub fn Listed.estimate(self) -> Estimate? { threshold.estimate(card_of(@answers)) }

// A game as it stood after one of its calls. `serial` tells it from any other on the same ledge.
pub data Sitting { serial: Size, ledge: Int, is_practice: Bool, answers: List<Answer> }
pub Sitting is Json

pub fn Sitting.after(self, answer: Answer) -> Sitting {
  Sitting { ..self, answers: @answers + [answer] }
}

// Each list has its latest last.
pub type Records {
  pub readonly games: Size = 0,
  // What `best()` gave when a game was last added, which outlasts that game's place in the list.
  saved_best: F64? = none,
  // Those on which a clip has been called.
  pub readonly ledges: List<Int> = [],
  pub readonly listed: List<Listed> = [],
  // The one game that can be continued.
  pub readonly unfinished: Sitting? = none,
  last_serial: Size = 0,
  // Their serials, so that a tab that still shows one can say what became of it.
  given_up: List<Size> = [],
}
  claim if @unfinished is some(kept) { kept.serial <= @last_serial }
  // Whatever is done to the records, a call that's closed never opens again.
  claim every method {
    every serial: Size {
      every place: Size {
        if (old self).is_closed(serial, place) { @is_closed(serial, place) }
      }
    }
  }

pub Records is Json { saved_best as "best" }

pub fn Records.new() -> Records { Records {} }

// The player's best, which is their lowest threshold in bits. One that was saved before warm-ups
// were left out may be beaten by a game that's already listed.
pub fn Records.best(self) -> F64? {
  var lowest = @saved_best
  for row in @listed {
    if row.estimate()?.bits() is some(bits) { lowest = min(bits, lowest else bits) }
  }

  lowest
}

// Whether it's too late for a game's call at this place, where the first is at 0. It is if the call
// has been made, or the game has been finished or given up.
spec fn Records.is_closed(self, serial: Size, place: Size) -> Bool {
  match @unfinished {
    some(kept) if kept.serial == serial => place < kept.answers.size
    else => serial <= @last_serial
  }
}

// Takes a game's first call, which gives up any other game.
pub fn Records.begin(edit self, ledge: Int, first: Answer) -> Sitting {
  claim @unfinished == result and result.ledge == ledge and result.answers == [first]
  claim result.is_practice == old @ledges.has(ledge) and @ledges.has(ledge)
  claim not (old self).is_closed(result.serial, 0) and @is_closed(result.serial, 0)

  // The other game takes no more calls, and isn't recorded.
  claim if old @unfinished is some(other) {
    every place: Size { @is_closed(other.serial, place) }
  }

  claim identical((@games, @saved_best, @listed), (old @games, old @saved_best, old @listed))

  if @unfinished is some(other) { @given_up.push(other.serial) }
  if @given_up.size > most_given_up { @given_up.remove(0) }
  is_practice = @note_ledge(ledge)
  @last_serial += 1
  sitting = Sitting { serial: @last_serial, ledge, is_practice, answers: [first] }
  @unfinished = sitting
  sitting
}

// Takes a later call, from a tab that has seen the game as far as `seen`. It's refused, and this
// returns false, unless that's just where the unfinished game stands.
pub fn Records.go_on(edit self, seen: Sitting, answer: Answer, day: Date) -> Bool {
  spec answers = seen.answers + [answer]
  spec is_last = answers.count(it => it.evidence != 0) >= 20
  claim result == (old @unfinished == seen)
  claim if not result { identical(self, old self) }
  claim @ledges == old @ledges

  // A call is taken only while it's open, and that closes it. A game's last closes all of them.
  claim if result {
    not (old self).is_closed(seen.serial, seen.answers.size)
      and @is_closed(seen.serial, seen.answers.size)
  }

  claim if result and is_last {
    @unfinished is none and every place: Size { @is_closed(seen.serial, place) }
  }

  claim if result and not is_last {
    @unfinished is some(kept)
      and (kept.serial, kept.ledge, kept.is_practice) == (seen.serial, seen.ledge, seen.is_practice)
      and kept.answers == answers
  }

  // Only the last call of a game that isn't practice changes the record, by adding that game.
  claim if result and is_last and not seen.is_practice {
    @games == old @games + 1
      and @listed.last() is some(row)
      and (row.number, row.day, row.ledge) == (@games, day, seen.ledge)
      and row.answers == answers
  } else {
    identical((@games, @saved_best, @listed), (old @games, old @saved_best, old @listed))
  }

  if @unfinished != seen { return false }
  now = seen.after(answer)
  if next_clip_number(now.answers) <= game.length {
    @unfinished = now
  } else {
    @unfinished = none
    @add(now.ledge, now.answers, day, is_practice: now.is_practice)
  }

  true
}

pub fn Records.erase(edit self) {
  claim @games == 0 and @saved_best is none and @listed.is_empty()
  claim identical((@ledges, @unfinished), (old @ledges, old @unfinished))

  (@games, @saved_best, @listed) = (0, none, [])
}

// Notes the ledges of games that were never saved, so that they're practice all the same.
pub fn Records.remember(edit self, ledges: [Int]) {
  claim identical(self, Records { ..old self, ledges: @ledges })

  for ledge in ledges { _ = @note_ledge(ledge) }
}

pub type Stop = gone_on | given_up | call_lost

// Why a tab that has seen a game as far as this can make no more calls, if it can't.
// `has_every_call` is false if a call was made that these records never got.
pub fn Records.stop_for(self, seen: Sitting, has_every_call: Bool) -> Stop? {
  if @unfinished == seen {
    return if has_every_call { none } else { :call_lost }
  }

  if @given_up.has(seen.serial) { :given_up } else { :gone_on }
}

fn Records.add(edit self, ledge: Int, answers: [Answer], day: Date, is_practice: Bool) {
  claim if is_practice { identical(self, old self) } else { @games == old @games + 1 }
  claim @ledges == old @ledges

  // The games that were listed stay so, except that the oldest goes once there are 100.
  claim if not is_practice {
    @listed[..@listed.size - 1]
      == if old @listed.size < 100 { old @listed } else { (old @listed)[1..] }
  }

  if is_practice { return }
  @games += 1
  @listed.push(Listed { number: @games, day, ledge, answers })
  @saved_best = @best()
  if @listed.size > most_listed { @listed.remove(0) }
}

// Notes a game's first call. Returns whether an earlier game had made one on this ledge.
fn Records.note_ledge(edit self, ledge: Int) -> Bool {
  claim result == old @ledges.has(ledge)
  claim identical((@games, @saved_best), (old @games, old @saved_best))
  claim @ledges.last() == ledge

  // No ledge is made up, and none is forgotten unless 200 are still remembered.
  claim every other in @ledges { other == ledge or old @ledges.has(other) }
  claim every other in old @ledges { @ledges.has(other) or @ledges.size >= 200 }

  was_played = @ledges.has(ledge)
  @ledges.retain(other => other != ledge)
  @ledges.push(ledge)
  if @ledges.size > most_ledges { @ledges.remove(0) }

  was_played
}
