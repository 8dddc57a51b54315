// Only a game's answers are saved, so its clips have to be found again.
import ./game { Game }
import ./scorecard { Answer }

// The game that these answers were given in, as it was at the last one's verdict. This can take
// seconds, so the page is left free between clips.
pub fn replayed(ledge: Int, answers: [Answer]) -> Game {
  var game = Game(ledge)
  for answer in answers {
    await sleep(1ms)
    game.advance()
    game.call(answer.call)
  }

  game
}
