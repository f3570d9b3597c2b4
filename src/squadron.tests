import random
import ./samples { Defect, Dials, altered, dialed, glider, spoiled }

type Shelf { planes: List<Plane> }

// A formation's lanes past the last plane get it again.
Shelf is Hangar {
  fn plane(self, number: Size) -> Plane { @planes[min(number, @planes.size - 1)] }

  fn line_up(self, first: Size, edit formation: Formation) {
    for lane in 0..lanes { formation.put(lane, Flyer.new(@plane(first + lane))) }
  }
}

// No flight can get the score that they start with, so a plane that's left out is noticed.
fn scores(planes: [Plane]) -> List<Score> {
  var flown = List<Score>.filled(planes.size, :landed(flight.impossible_distance))
  fly_all(Shelf { planes: copy planes }, 0, edit flown)
  flown
}

fn plain_scores(planes: [Plane]) -> List<Score> { planes.map(plane => flight.fly(plane).score) }

test "planes score as they do alone" (designs: List<Dials>) {
  planes = designs.map(dials => Plane.thrown(dialed(dials)))
  expect scores(planes) == plain_scores(planes)
}

test "lanes are reused, and a flight that blows up doesn't disturb its neighbours" {
  var rng = random.new(1), planes = Defect.all.map(defect => spoiled(defect))
  planes.push(Plane.thrown(glider()))
  count = each(lanes - 1, lanes, lanes + 1, 5 * lanes, 5 * lanes + 1, seats + 2 * lanes + 5)
  while planes.size < count {
    var dials: Dials = [0; 12]
    for edit dial in dials { dial = u8(rng.below(256)) }
    planes.push(Plane.thrown(dialed(dials)))
  }

  rng.shuffle(edit planes)
  expect scores(planes) == plain_scores(planes)
}

expect scores([]).is_empty()

// With no drag, rounding moves the energy both ways. With a little less than none, it creeps up.
test "a flight that may or may not have gained too much energy is judged as it is alone" {
  planes = List.filled_by(100, i => {
    var plane = Plane.thrown(altered(glider(), :throw_angle, F64(i % 5) * 5.0 - 10.0))
    plane.frame.force_scale = 0.01
    plane.frame.induced_drag = 0.0
    plane.frame.stall = 0.0
    plane.frame.base_drag = -5e-5 * F32(i - 20)
    plane
  })

  plain = plain_scores(planes)
  expect 10 < plain.count(score => score is :blew_up) < 90
  expect scores(planes) == plain
}

test "a plane that lands with its last allowed step has landed, and a later one hasn't" {
  thrown = Plane.thrown(altered(glider(), :clip_mass, 3.0))
  needed = flight.fly(thrown).path.size - 1
  planes = [-1, 0, 1, burst_steps, 2 * burst_steps].map(spare => {
    var plane = copy thrown
    plane.motion.steps = u32(flight.max_steps - needed - spare)
    plane
  })

  expect scores(planes) == plain_scores(planes)
  expect scores(planes).map(score => score is :blew_up) == [true, false, false, false, false]
}

test "any one number of an airframe can be far off" (dials: Dials, field: u8, power: i8) {
  var plane = Plane.thrown(dialed(dials))
  factor = F32(1.2).powi(Int(power) / 2) * (if power % 2 == 0 { 1.0 } else { -1.0 })
  match field % 6 {
    0 => plane.frame.lift_slope *= factor
    1 => plane.frame.base_drag *= factor
    2 => plane.frame.induced_drag *= factor
    3 => plane.frame.damping *= factor
    4 => plane.frame.force_scale *= factor
    else => plane.frame.moment_scale *= factor
  }

  expect scores([plane]) == plain_scores([plane])
}
