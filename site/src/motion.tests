import ./helpers/measures { are_close }

const cliff = Bed { columns: [[1, 2, 3, 4, 5, 6], [7]] }
const off_the_cliff = Move { from: 0, to: 1 }

test "a flight runs from where the grain was to where it will rest" {
  fall = Flight(cliff, off_the_cliff, 2.0)
  expect fall.grain == 6
  expect are_close(fall.point(fall.progress(1.6)), Point { x: 0.44, y: 5.5 })
  expect are_close(fall.point(fall.progress(2.4)), Point { x: 1.32, y: 2.0 })
}

test "a climb looks exactly like a fall that's run backward" {
  fall = Flight(cliff, off_the_cliff, 0.0)
  climb = Flight(cliff.after(off_the_cliff), off_the_cliff.reversed(), 0.0)
  second = F64(each(-10..=10)) / 25.0
  expect are_close(fall.point(fall.progress(second)), climb.point(climb.progress(-second)))
}
