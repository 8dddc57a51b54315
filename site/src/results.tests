import test_tabs { css }
import ./helpers/visit { finish_game, start_game }

with test_tabs

test "a game ends with the player's threshold and both scores, and another can be started" {
  set_time_limit(180s)
  tab = start_game(7)
  twin = finish_game(tab, 7, 5)

  // This player follows every clip of 5 bits or more, and none below that.
  found = threshold.estimate(twin.card) else panic("there's an estimate")
  bits = found.likeliest.threshold()
  expect 4.0 < bits < 8.0
  expect tab.texts(css("h2")) == ["You sense time's direction at about {bits.to_fixed(1)} bits."]
  expect tab.has_text(css(".finding"), "falling {(bits / 2.0).to_fixed(1)} times its own height")
  range = "between {rough(found.keenest.threshold())} and {rough(found.dullest.threshold())} bits"
  expect tab.has_text(css(".range"), range)
  expect tab.texts(css(".curves g text")) == ["1.6", bits.to_fixed(1)]

  line = tab.attribute(css(".player polyline"), "points") else ""
  at_four_bits = (410.0 - 400.0 * found.likeliest.accuracy(4.0)).round_to(1)
  expect line.contains(" 156,{at_four_bits} ")

  counted = twin.rounds.filter(round => round.clip.filmed.evidence() != 0)
  right = counted.count(round => round.answer.call == round.clip.direction)
  sound = counted.count(round => round.clip.filmed.evidence() > 0)
  expect right != sound
  expect tab.texts(css(".scores dd")) == ["{right} of 20", "{sound} of 20"]
  expect tab.count(css(".dot")) == twin.rounds.size

  tab.click("Challenge a friend")
  expect tab.is_visible("Copied, with a link to the same ledge.")
  copied = tab.copied() else ""
  expect copied.contains("at about {bits.to_fixed(1)} bits.") and copied.ends_with("/?ledge=7")

  tab.click("Play again")
  expect tab.is_visible("Clip 1 of 20")
  expect tab.texts(css(".scores dd")) == ["0 of 0", "0 of 0"]

  tab.reload()
  expect tab.texts(css(".best")) == ["Your best, after 1 game, is {bits.to_fixed(1)} bits."]
}

test "someone who is always wrong gets a hint, and no threshold" {
  set_time_limit(180s)
  tab = start_game(7)
  twin = finish_game(tab, 7, 1000)
  expect tab.texts(css("h2")) == ["Time's direction got away from you."]
  expect tab.texts(css(".curves g text")) == ["1.6"]
  expect tab.texts(css(".scores dd")) == ["0 of 20", "20 of 20"]
  truth = twin.rounds[0].clip.direction
  expect tab.texts(css(".history tbody tr"))[0]
    .ends_with("Wrong {truth.label} {truth.opposite().label}")
  expect tab.count(css(".best")) == 0
}
