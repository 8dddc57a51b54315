import test_tabs { css }
import ./clip { Direction }
import ./game { Game, peek }
import ./helpers/samples { call_for }
import ./helpers/visit { advance_both, call_both, start_game }

with test_tabs

test "a blank with some drift isn't said to be as likely either way, and doesn't count" {
  set_time_limit(180s)
  tab = start_game(11)
  var twin = Game(11)
  while peek(twin).evidence() != 0 {
    call_both(tab, edit twin, call_for(twin, 6))
    advance_both(tab, edit twin)
  }

  expect tab.texts(css(".scores dd")) == ["11 of 14", "14 of 14"]
  tab.click("Backward")
  expect tab.has_text(css(".stage"), "climbed 2 steps and drifted 2 hops with the current")
  said = tab.texts(css(".verdict"))[0]
  expect not ["no telling", "as likely", "even"].any(words => said.contains(words))
  expect ["It ran forward", "hops cancel out", "doesn't count"].all(words => said.contains(words))
  expect tab.texts(css(".scores dd")) == ["11 of 14", "14 of 14"]
}

// This reads the whole verdict, so that nothing more can be said of a blank anywhere in it.
test "whichever way a blank ran or was called, its verdict speaks only for the ideal observer" {
  set_time_limit(180s)
  call = each(Direction.all)
  tab = start_game(8)
  var twin = Game(8), truths = Set<Direction>()
  while truths.size < 2 {
    call_both(tab, edit twin, favored(peek(twin).evidence()) else call)
    if peek(twin).evidence() == 0 {
      truth = peek(twin).direction
      truths.add(truth)
      expect tab.texts(css(".verdict")) == [
        "Its hops cancel out. It ran {truth.name}. The ideal observer can't say, so this one doesn't count. Evidence 0 bits No evidence Ideal observer Can't say",
      ]
    }

    advance_both(tab, edit twin)
  }
}
