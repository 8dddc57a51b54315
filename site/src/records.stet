// What's remembered from one visit to the next.
import json { Json }

const most_ledges = 200

// `best` is the lowest threshold so far, in bits. `ledges` are those on which a clip has been
// called, with the latest last.
pub data Records { games: Size = 0, best: F64? = none, ledges: List<Int> = [] }
pub Records is Json

// `threshold` is none for a game that didn't find one.
pub fn Records.add(edit self, threshold: F64?, is_practice: Bool) {
  claim if is_practice { identical(self, old self) } else { @games == old @games + 1 }
  claim @ledges == old @ledges

  if is_practice { return }
  @games += 1
  if threshold is some(bits) { @best = min(bits, @best else bits) }
}

// Notes a game's first call. Returns whether an earlier game had made one on this ledge.
pub fn Records.note_ledge(edit self, ledge: Int) -> Bool {
  claim result == old @ledges.has(ledge)
  claim identical((@games, @best), (old @games, old @best))
  claim @ledges.last() == ledge

  // No ledge is made up, and none is forgotten unless 200 are still remembered.
  claim every other in @ledges { other == ledge or old @ledges.has(other) }
  claim every other in old @ledges { @ledges.has(other) or @ledges.size >= 200 }

  was_played = @ledges.has(ledge)
  @ledges.retain(other => other != ledge)
  @ledges.push(ledge)
  if @ledges.size > most_ledges { @ledges.remove(0) }

  was_played
}
