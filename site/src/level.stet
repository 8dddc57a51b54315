// The player's level, which is one threshold from the calls of several games.
import ./records { Listed }
import ./scorecard { card_of }
import ./threshold { Estimate }
import ./wording { rough }

pub const pooled_games = 5

// `games` is how many it was worked out from.
pub data Level { estimate: Estimate, games: Size }

// These are the only games that have a say in the level. The latest is last.
fn with_thresholds(listed: [Listed]) -> List<Listed> {
  listed.filter(game => game.estimate() is not none)
}

pub fn level_of(listed: [Listed]) -> Level? { pool_latest(with_thresholds(listed)) }

fn pool_latest(games: [Listed]) -> Level? {
  // It's estimated as one game is, from the last five games' calls without those on blanks.
  claim before threshold.pooled(cards) {
    cards.size == min(games.size, 5) and every i, card in cards {
      card.answers == games[games.size - cards.size + i].answers.filter(it => it.evidence != 0)
    }
  }

  claim last threshold.pooled returned found and identical(result?.estimate, found)
  claim if result is some(level) { level.games == min(games.size, 5) }

  latest = games[max(games.size - pooled_games, 0)..]
  estimate = try threshold.pooled(latest.map(game => card_of(game.answers)))
  Level { estimate, games: latest.size }
}

pub type Change = keener | duller | unclear

// `earlier` is the level of the five games before those that the level is from.
pub data Progress { change: Change, earlier: Level? }

// This is none until ten games have found a threshold.
pub fn progress_of(listed: [Listed]) -> Progress? {
  claim if with_thresholds(listed) returns games { (result is none) == (games.size < 10) }

  games = with_thresholds(listed)
  if games.size < 2 * pooled_games { return none }
  earlier = pool_latest(games[..games.size - pooled_games])
  Progress { change: change_between(earlier, pool_latest(games)), earlier }
}

fn change_between(earlier: Level?, later: Level?) -> Change {
  // No change is reported unless one range ends before the other begins.
  claim if result != :unclear {
    earlier is some(was)
      and later is some(now)
      and if result == :keener {
        now.estimate.dullest.threshold() < was.estimate.keenest.threshold()
      } else {
        was.estimate.dullest.threshold() < now.estimate.keenest.threshold()
      }
  }

  match (earlier, later) {
    (some(was), some(now)) if is_clearly_below(now.estimate, was.estimate) => :keener
    (some(was), some(now)) if is_clearly_below(was.estimate, now.estimate) => :duller
    else => :unclear
  }
}

// Two ranges whose ends are shown as the same figure count as touching.
fn is_clearly_below(lower: Estimate, upper: Estimate) -> Bool {
  (end, start) = (lower.dullest.threshold(), upper.keenest.threshold())
  end < start and rough(end) != rough(start)
}
