test "a close-up holds a grain whose hops carry it past the edge of the scene" {
  points = [Point { x: 68.0, y: 3.0 }, Point { x: 70.8, y: -2.5 }]
  expect points.all(point => close_up(points).shows(point, 0.55))
}

test "a zoom goes from the wide shot to the close-up" {
  lens = close_up([Point { x: 30.0, y: 6.0 }])
  expect lens == Camera { left: 23.5, bottom: 1.9375, width: 13.0 }
  expect lens.approached(0.0).width.is_near(wide_shot.width, 0.000001)
  expect lens.approached(1.0) == lens
}
