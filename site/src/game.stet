// One game: a ledge, which wears back as clips are filmed from it and called.
import random { Rng }
import ./bed { Bed }
import ./clip { Clip, Direction }
import ./falls
import ./film { Film }
import ./scorecard { Answer, Scorecard }
import ./scout
import ./take { Take }

// A game ends after this many clips with evidence. Those with none are extra.
pub const length = 20

// The player first meets a clip with no evidence after this many others.
const clips_before_blanks = 5

// The water works for this many sweeps between clips. If a take began where the last one ended, its
// first picture would give its direction away.
const interval = 10

// A clip holds a still for every hop, so it's shared and not copied.
pub data Round { clip: Frozen<Clip>, answer: Answer }

pub type Game {
  // The same ledge and the same calls always give the same clips.
  pub readonly ledge: Int,
  rng: Rng,
  // This is private, so that the page can't show its direction or its evidence before the call.
  clip: Frozen<Clip>,
  // This is none until the player has called the clip.
  pub readonly answer: Answer? = none,
  pub readonly rounds: List<Round> = [],
  pub readonly card: Scorecard = Scorecard(),
}
  claim @card.answers.size <= length
  claim if @answer is none { @card.answers.size < length }
  // The card has the answer to each clip with evidence, and to no other.
  claim @card.answers == @rounds.map(round => round.answer).filter(answer => answer.evidence != 0)
  // The evidence that the clip really holds follows the calls, however worn the ledge is.
  claim if @answer is none and @clip.evidence() != 0 { @card.is_next_step(@clip.evidence().abs()) }
  // The water is where it would be if either end of the clip were the start.
  claim @clip.filmed.water == falls.water_over(@clip.filmed.opening())
  claim @clip.filmed.water == falls.water_over(@clip.filmed.closing())
  // No grain appears or vanishes between one clip and the next.
  claim falls.has_every_grain(@clip.filmed.opening())

pub fn Game.new(ledge: Int) -> Game {
  claim is_fairly_filmed(result.clip)
  claim before toss(_) { choose_take returned _ }

  var rng = random.new(ledge)
  bed = crumbling_ledge(edit rng)
  first = film(bed, scorecard.strongest, edit rng)
  Game { ledge, rng, clip: first }
}

pub fn Game.is_over(self) -> Bool { @card.answers.size == length }

// All that the page may know about a clip that's still to be called.
pub fn Game.footage(self) -> Film {
  claim if Film(@clip) returns shown { identical(result, shown) }

  Film(@clip)
}

// The clip itself, once it's been called.
pub fn Game.revealed(self) -> Frozen<Clip>? {
  claim (result is none) == (@answer is none)
  claim if result is some(called) { identical(called, @clip) }

  if @answer is none { none } else { @clip }
}

// Every answer so far, including those that didn't count.
pub fn Game.answers(self) -> List<Answer> { @rounds.map(round => round.answer) }

pub fn Game.call(edit self, call: Direction) {
  // The call changes neither this clip nor the luck that the next ones are filmed with.
  claim identical((@clip, @rng), (old @clip, old @rng))

  // A clip can be called only once.
  claim if old @answer is not none { identical(self, old self) }

  // A clip with no evidence leaves the score and the difficulty alone, whatever is called.
  claim if @clip.evidence() == 0 { identical(@card, old @card) }

  // The verdict and the list of clips are about this clip and this call.
  claim if old @answer is none {
    answer = Answer { evidence: @clip.evidence(), truth: @clip.direction, call }
    @answer == answer and identical(@rounds, old @rounds + [Round { clip: @clip, answer }])
  }

  // Any other clip is scored by its own evidence and its true direction.
  claim if old @answer is none and @clip.evidence() != 0 {
    @card.answers
      == old @card.answers + [Answer { evidence: @clip.evidence(), truth: @clip.direction, call }]
  }

  if @answer is not none { return }
  answer = Answer { evidence: @clip.evidence(), truth: @clip.direction, call }
  @answer = answer
  @card.record(answer)
  @rounds.push(Round { clip: @clip, answer })
}

// Films the next clip, unless this one is still to be called or was the last.
pub fn Game.advance(edit self) {
  claim identical((@card, @rounds), (old @card, old @rounds))
  claim if old @answer is none or old @is_over() {
    identical(self, old self)
  } else {
    @answer is none and is_fairly_filmed(@clip)
  }

  claim before toss(_) { choose_take returned _ }

  // It looks for the evidence that the card wants, or else for a blank. It doesn't ask for a blank
  // early on, or just after another.
  claim before choose_take(_, wanted) {
    wanted == old @card.wanted()
      or (wanted == 0
        and old @card.answers.size >= clips_before_blanks
        and (old @answer)?.evidence != 0)
  }

  last = @answer else return
  if @is_over() { return }

  var bed = copy @clip.filmed.closing()
  falls.erode(edit bed, interval, edit @rng)
  may_be_blank = @card.answers.size >= clips_before_blanks and not last.is_blank()
  wants_blank = may_be_blank and @rng.below(6) == 0
  @clip = film(bed, if wants_blank { 0 } else { @card.wanted() }, edit @rng)
  @answer = none
}

// The coin is tossed after the take is chosen, so nothing about the take can depend on it.
fn film(bed: Bed, wanted: Size, edit rng: Rng) -> Frozen<Clip> {
  proved require wanted <= scorecard.strongest

  filmed = choose_take(bed, wanted, edit rng)
  Frozen.of(Clip { filmed, direction: toss(edit rng) })
}

// A collapse uses up the ledge's face. So if this ledge has no take with about the evidence that's
// wanted, the game goes on from a fresh one. Nine in ten of those can give the most that's asked.
fn choose_take(bed: Bed, wanted: Size, edit rng: Rng) -> Take {
  proved require wanted <= scorecard.strongest
  claim is_usable(result, wanted) and result.water == falls.water_over(result.opening())
  claim last scout.find_take returned found and identical(result, found)
  claim if falls.has_every_grain(bed) { falls.has_every_grain(result.opening()) }

  var found = scout.find_take(bed, wanted, edit rng)
  while not is_usable(found, wanted) {
    fresh = crumbling_ledge(edit rng)
    found = scout.find_take(fresh, wanted, edit rng)
  }

  found
}

// The search returns its best take even if that's a poor one.
fn is_usable(found: Take, wanted: Size) -> Bool {
  (found.evidence().abs() - wanted).abs() <= wanted / 4
    and found.water == falls.water_over(found.closing())
}

// If a take may be used, so may its reverse. So this choice leans neither to evidence of one sign,
// which would change the odds of a fluke, nor to hops that come early or late.
pub proof fn a_reverse_is_as_usable(found: Take, wanted: Size) {
  require found.water == falls.water_over(found.opening())
  claim if is_usable(found, wanted) returns true and found.reversed() returns reverse {
    if is_usable(reverse, wanted) returns is_as_usable { is_as_usable }
  }
}

// It's told nothing about the take, so it can't depend on that either.
fn toss(edit rng: Rng) -> Direction {
  if rng.below(2) == 0 { :forward } else { :backward }
}

// Whether one take was chosen and one coin was tossed, and the clip is just those two.
spec fn is_fairly_filmed(clip: Clip) -> Bool {
  choose_take.calls.size == 1
    and toss.calls.size == 1
    and (any choose_take returned chosen { identical(clip.filmed, chosen) })
    and (any toss returned way { clip.direction == way })
}

// A fresh ledge that's ready for a large collapse, with a tall column starting to give way.
fn crumbling_ledge(edit rng: Rng) -> Bed {
  claim falls.has_every_grain(result)

  var bed = falls.fresh_ledge()
  falls.erode(edit bed, 40, edit rng)
  for _ in 0..200 {
    lip = falls.water_over(bed).lip
    if bed.columns[lip].size >= bed.columns[lip + 1].size + 10 { break }
    falls.erode(edit bed, 1, edit rng)
  }

  bed
}
