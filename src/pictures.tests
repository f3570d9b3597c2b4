import ./flight { Plane }
import ./samples { Dials, dialed }

test "every design and its flight can be drawn in 80 columns" (dials: Dials) {
  design = dialed(dials)
  expect plan(design).all(line => line.char_count() == plan_columns)
  expect chart(flight.fly(Plane.thrown(design)).path).all(line => line.char_count() <= 80)
}

test "the largest wing reaches the edges of its picture" {
  lines = plan(dialed([0; 12]))
  expect not lines[0].is_blank() and not lines[plan_rows - 1].is_blank()
}

test "a flight that ends behind the thrower is drawn from right to left" {
  lines = chart([Point { x: 0.0, height: 2.0 }, Point { x: -3.0, height: -0.01 }])
  expect lines[0].starts_with("   2 m ┤  ")
  expect lines[chart_rows - 1].starts_with("       │⣀")
  expect lines[chart_rows + 1].words().list() == ["-3", "m", "1", "m"]
}
