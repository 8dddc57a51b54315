// What's remembered from one visit to the next.
import json { Json }

// `best` is the lowest threshold so far, in bits.
pub data Records { games: Size = 0, best: F64? = none }
pub Records is Json

// `threshold` is none for a game that didn't find one.
pub fn Records.add(edit self, threshold: F64?) {
  @games += 1
  if threshold is some(bits) { @best = min(bits, @best else bits) }
}
