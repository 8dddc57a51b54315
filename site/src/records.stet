// What's remembered from one visit to the next.
import json { Json }
import time { Date }
import ./scorecard { Answer, card_of }
import ./threshold { Estimate }

const most_ledges = 200
pub const most_listed = 100

// A finished game. Its answers give its figures at once, and with its ledge they give its clips.
pub data Listed { number: Size, day: Date, ledge: Int, answers: List<Answer> }
pub Listed is Json

pub fn Listed.estimate(self) -> Estimate? { threshold.estimate(card_of(@answers)) }

// `best` is the lowest threshold so far, in bits. `ledges` are those on which a clip has been
// called. They and the `listed` games have the latest last.
pub data Records {
  games: Size = 0,
  best: F64? = none,
  ledges: List<Int> = [],
  listed: List<Listed> = [],
}

pub Records is Json

pub fn Records.add(edit self, ledge: Int, answers: [Answer], day: Date, is_practice: Bool) {
  claim if is_practice { identical(self, old self) } else { @games == old @games + 1 }
  claim @ledges == old @ledges

  if is_practice { return }
  @games += 1
  game = Listed { number: @games, day, ledge, answers }
  if game.estimate()?.likeliest.threshold() is some(bits) { @best = min(bits, @best else bits) }
  @listed.push(game)
  if @listed.size > most_listed { @listed.remove(0) }
}

// Notes a game's first call. Returns whether an earlier game had made one on this ledge.
pub fn Records.note_ledge(edit self, ledge: Int) -> Bool {
  claim result == old @ledges.has(ledge)
  claim identical((@games, @best), (old @games, old @best))
  claim @ledges.last() == ledge

  // No ledge is made up, and none is forgotten unless 200 are still remembered.
  claim every other in @ledges { other == ledge or old @ledges.has(other) }
  claim every other in old @ledges { @ledges.has(other) or @ledges.size >= 200 }

  was_played = @ledges.has(ledge)
  @ledges.retain(other => other != ledge)
  @ledges.push(ledge)
  if @ledges.size > most_ledges { @ledges.remove(0) }

  was_played
}
