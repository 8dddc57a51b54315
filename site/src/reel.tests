test "winding the reel back shows what it showed before" (seed: u16) {
  var reel = Reel(seed)
  reel.wind(2.0)
  earlier = reel.sprites()
  reel.wind(3.0)
  expect reel.sprites() != earlier
  reel.wind(-3.0)
  expect reel.sprites() == earlier
}

test "the reel stops at its start, with the ledge whole again" {
  var reel = Reel(1)
  reel.wind(300.0)
  expect reel.is_worn()
  reel.wind(-1000.0)
  expect reel.second == 0.0 and reel.bed == falls.fresh_ledge()
}
