import ./recipe { Recipe }
import ./samples { Defect, Dials, altered, dialed, glider, spoiled }
import ./team

fn metres_flown(plane: Plane) -> F64 {
  :landed(millimetres) = fly(plane).score else panic("the flight blew up")
  F64(millimetres) / 1000.0
}

fn metres_in_fine_steps(thrown: Plane) -> F64 {
  var plane = copy thrown
  while plane.motion.height > 0.0 { plane.motion = plane.moved(step_seconds / 8.0) }
  plane.motion.x
}

fn exact_energy(motion: Motion<F32, u32>) -> F64 {
  F64(motion.forward).hypot(motion.up).powi(2) / 2.0 + 9.81 * F64(motion.height)
}

test "with no air, a plane lands where a stone would" {
  var plane = Plane.thrown(altered(glider(), :throw_angle, each(-10.0, 0.0, 45.0)))
  plane.frame.force_scale = 0.0
  up = F64(plane.motion.up)
  seconds = (up + (up * up + 2.0 * 9.81 * 1.8).sqrt()) / 9.81
  expect metres_flown(plane).is_near(F64(plane.motion.forward) * seconds, 0.005)
}

test "a trimmed plane glides, a nose-heavy one dives and a tail-heavy one tumbles" {
  clipped = altered(glider(), :clip_mass, 3.0)
  expect 65.0 < metres_flown(Plane.thrown(glider())) < 80.0
  expect 10.0 < metres_flown(Plane.thrown(altered(clipped, :clip_position, 0.0))) < 30.0
  expect metres_flown(Plane.thrown(altered(clipped, :clip_position, 100.0))) < 10.0
}

test "a good flight doesn't depend on the size of the step" {
  plane = Plane.thrown(glider())
  expect metres_in_fine_steps(plane).is_near(metres_flown(plane), 0.5)
}

test "a flight that blows up has no distance" {
  expect fly(spoiled(each(Defect.all))).score == :blew_up
}

test "a plane that gains energy on its way through the floor hasn't landed" {
  var plane = Plane.thrown(glider()).stepped()
  plane.motion.height = -0.01
  plane.motion.up = -1.0
  expect plane.score() is :landed(_)
  plane.motion.forward = 1000.0
  expect plane.score() == :blew_up
}

test "a distance that no report could hold has blown up" {
  var plane = Plane.thrown(glider())
  plane.motion.height = -0.01
  plane.motion.x = each(-3e6, 3e6)
  expect plane.score() == :blew_up
}

test "every design lands, and never climbs higher than its throw allows" (dials: Dials) {
  design = dialed(dials)
  flight = fly(Plane.thrown(design))
  speed = Throw.of(design).speed
  expect flight.score is :landed(_)
  expect flight.path.all(point => point.height <= 1.8 + speed * speed / (2.0 * 9.81))
}

// Evolution is better than any random test at finding a simulation's errors.
test "a bred champion loses energy all the way, and flies as far in finer steps" {
  recipe = Recipe { seed: each(1, 2, 42), generations: 12, trials: 32, throws: 1 }
  bred = team.breed(recipe, 1, 1, _ => {})
  thrown = Plane.thrown(bred[0].champion.design)

  var plane = copy thrown
  while plane.is_aloft() {
    next = plane.stepped()
    expect exact_energy(next.motion) <= exact_energy(plane.motion) + 1e-4
    plane = next
  }

  expect metres_in_fine_steps(thrown).is_near(metres_flown(thrown), 0.01 * metres_flown(thrown))
}
