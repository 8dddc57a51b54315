stet 56 sha384:658c0ceddce032c2ec93ad0d6c2df790ca35b82e3f3ce2910de0543e517042ed50e513aa28f6096ac7d51be6bb79e9c1

// The sites that the page may load from or send to. It checks each address against this as it runs (stet doc NEEDS, Pages).
limits site
  may connect to self
  // A view could learn a clip's direction early by calling it in a copy of the game.
  only site/src/session, site/src/replay may use site/src/game.Game.call
  only site/src/navigation may use site/src/replay.replayed
  // A view could learn it from where the grains are, too, so only the painter may ask.
  only site/src/paint may use site/src/film.Film.sprites, site/src/film.Film.sprites_in_view
  only site/src/paint may use site/src/film.Film.streaks
  // Only the session knows which calls were really made, and they reach the browser by one path.
  only site/src/session may use site/src/saving.begin, site/src/saving.go_on
  only site/src/saving may use site/src/records.Records.begin, site/src/records.Records.go_on
  only site/src/saving may use site/src/stored.write, site/src/stored.write_sealed
  // Nothing else may move a game on, or end it.
  only site/src/session may use site/src/navigation.show_new_clip, site/src/navigation.show_verdict
  only site/src/session may use site/src/navigation.show_results
  // The record is erased only once the player has agreed, as app.stet claims.
  only site/src/saving may use site/src/records.Records.erase

ui site/
