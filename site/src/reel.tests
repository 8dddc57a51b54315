import ./camera

test "winding the reel back shows what it showed before" (seed: u16) {
  var reel = Reel(seed)
  reel.wind(2.0)
  earlier = reel.sprites()
  reel.wind(3.0)
  expect reel.sprites() != earlier
  reel.wind(-3.0)
  expect reel.sprites() == earlier
}

test "the reel stops at its start, with the ledge whole again" {
  var reel = Reel(1)
  reel.wind(300.0)
  expect reel.is_worn()
  reel.wind(-1000.0)
  expect reel.second == 0.0 and reel.bed == falls.fresh_ledge()
}

type Winds = List<i8> where it.size <= 8

test "however the reel is wound, each grain is in the picture once" (seed: u16, tenths: Winds) {
  grains = falls.fresh_ledge().columns.flat_map(column => column).sorted()
  var reel = Reel(seed)
  for step in tenths {
    reel.wind(F64(step) / 10.0)
    sprites = reel.sprites()
    expect sprites.map(sprite => sprite.grain).sorted() == grains
    expect sprites.all(sprite => camera.wide_shot.shows(sprite.at, -1.0))
  }

  reel.wind(-1000.0)
  expect reel.bed == falls.fresh_ledge()
}
