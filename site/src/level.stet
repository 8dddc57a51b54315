// The player's level, which is one threshold from the calls of several games.
import ./records { Listed }
import ./scorecard { card_of }
import ./threshold { Estimate }

pub const pooled_games = 5

// `games` is how many it was worked out from.
pub data Level { estimate: Estimate, games: Size }

// These are the only games that have a say in the level. The latest is last.
pub fn with_thresholds(listed: [Listed]) -> List<Listed> {
  listed.filter(game => game.estimate() is not none)
}

pub fn level_of(listed: [Listed]) -> Level? { pool_latest(with_thresholds(listed)) }

fn pool_latest(games: [Listed]) -> Level? {
  latest = games[max(games.size - pooled_games, 0)..]
  estimate = try threshold.estimate(card_of(latest.flat_map(game => game.answers)))
  Level { estimate, games: latest.size }
}
