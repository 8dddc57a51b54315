// The player's level, which is one threshold from the calls of several games.
import ./records { Listed }
import ./scorecard { card_of }
import ./threshold { Estimate }
import ./wording { rough }

pub const pooled_games = 5

// `games` is how many it was worked out from.
pub data Level { estimate: Estimate, games: Size }

// These are the only games that have a say in the level. The latest is last.
fn with_thresholds(listed: [Listed]) -> List<Listed> {
  listed.filter(game => game.estimate() is not none)
}

pub fn level_of(listed: [Listed]) -> Level? { pool_latest(with_thresholds(listed)) }

fn pool_latest(games: [Listed]) -> Level? {
  latest = games[max(games.size - pooled_games, 0)..]
  estimate = try threshold.estimate(card_of(latest.flat_map(game => game.answers)))
  Level { estimate, games: latest.size }
}

pub type Change = keener | duller | unclear

// `earlier` is the level of the five games before those that the level is from.
pub data Progress { change: Change, earlier: Level? }

// This is none until ten games have found a threshold.
pub fn progress_of(listed: [Listed]) -> Progress? {
  games = with_thresholds(listed)
  if games.size < 2 * pooled_games { return none }
  earlier = pool_latest(games[..games.size - pooled_games])
  change: Change = match (pool_latest(games), earlier) {
    (some(now), some(before)) if is_clearly_below(now.estimate, before.estimate) => :keener
    (some(now), some(before)) if is_clearly_below(before.estimate, now.estimate) => :duller
    else => :unclear
  }

  Progress { change, earlier }
}

// Two ranges whose ends are shown as the same figure count as touching.
fn is_clearly_below(lower: Estimate, upper: Estimate) -> Bool {
  (end, start) = (lower.dullest.threshold(), upper.keenest.threshold())
  end < start and rough(end) != rough(start)
}
