// One throw in still air, seen from the side. The plane is a rigid body that moves and pitches.
//
// A step uses only +, -, *, / and sqrt, so it gives the same bits on every processor, and in a
// vector lane. Even reordering a sum here changes every seed's champion. The flyer module has a
// faster copy of the step, which is proved to match this one.
import ./airframe { Airframe, Throw }
import ./design { Design }

pub const gravity = 9.81
const release_height = 1.8
pub const step_seconds = 0.004

// This is two minutes, which is several times as long as any plane has the energy to stay up.
pub const max_steps = 30_000

// Rounding may add this much energy, in J/kg, which would lift the plane by about a millimetre.
pub const energy_slack = 0.01

// In millimetres, this is over 2,000 km. A throw's energy can't carry a plane 3 km in the time
// that's allowed, so only a flight that has blown up could get this far in either direction.
pub const impossible_distance = (1 << 31) - 1

// The distance is along the floor, and is negative for a plane that loops and lands behind you.
pub type Score = landed(millimetres: Int) | blew_up

// The parameters are F32 and u32 for one plane, or arrays for several that fly side by side.
pub data Motion<T, Count> {
  x: T,
  height: T,
  forward: T,  // the velocity is (forward, up)
  up: T,
  nose_x: T,  // the nose points along the unit vector (nose_x, nose_y)
  nose_y: T,
  pitch_rate: T,
  energy_limit: T,  // the least energy that the plane has had, plus the slack
  steps: Count,
}

pub data Plane { frame: Airframe<F32>, motion: Motion<F32, u32> }

pub inline fn Plane.thrown(design: Design) -> Plane {
  throw = Throw.of(design)
  motion = Motion {
    x: F32(0),
    height: F32(release_height),
    forward: F32(throw.speed * throw.cosine),
    up: F32(throw.speed * throw.sine),
    nose_x: F32(throw.cosine),
    nose_y: F32(throw.sine),
    pitch_rate: F32(0),
    energy_limit: F32.max_value(),
    steps: u32(0),
  }

  Plane { frame: airframe.fold(design), motion }
}

// Returns the energy for each kilogram.
pub inline fn Plane.energy(self) -> F32 {
  0.5 * (@motion.forward * @motion.forward + @motion.up * @motion.up) + gravity * @motion.height
}

// Still air can only take energy away, so a plane that gains some is an artefact of the arithmetic,
// which evolution would happily exploit. This is false after a NaN too.
pub inline fn Plane.is_physical(self) -> Bool { @energy() <= @motion.energy_limit }

pub inline fn Plane.is_aloft(self) -> Bool {
  (@motion.height > 0.0) & @is_physical() & (@motion.steps < max_steps)
}

// Returns the plane one step later. Once its flight is over, it stays as it is.
pub inline fn Plane.stepped(self) -> Plane {
  moved = @moved(step_seconds)
  Plane { frame: @frame, motion: if @is_aloft() { moved } else { @motion } }
}

data Coefficients { lift: F32, drag: F32, moment: F32 }

// The sine and cosine are those of the angle of attack. As that grows, the wing turns smoothly
// into a flat plate, which has little lift and pushes the nose back toward the wind.
inline fn coefficients(frame: Airframe<F32>, sine: F32, cosine: F32, speed: F32) -> Coefficients {
  steepness = (sine * frame.stall) * (sine * frame.stall)
  attached = 1.0 / (1.0 + steepness * steepness)
  stalled = 1.0 - attached
  normal = sine * (attached * frame.lift_slope + stalled * 1.2)
  lift = normal * cosine
  excess = lift - frame.ideal_lift

  // Elevators that blow flat at speed let a plane climb like a dart, and then glide.
  elevators = frame.elevator_moment / (1.0 + frame.elevator_flex * speed * speed)
  Coefficients {
    lift,
    drag: frame.base_drag
      + attached * frame.induced_drag * excess * excess
      + stalled * normal * sine,
    moment: elevators - frame.droop_moment - normal * (frame.stability + stalled * 0.15),
  }
}

inline fn Plane.moved(self, seconds: F32) -> Motion<F32, u32> {
  now = @motion
  speed = (now.forward * now.forward + now.up * now.up).sqrt()
  per_speed = 1.0 / speed
  sine = (now.forward * now.nose_y - now.up * now.nose_x) * per_speed
  cosine = (now.forward * now.nose_x + now.up * now.nose_y) * per_speed
  air = coefficients(@frame, sine, cosine, speed)

  // Lift only turns the velocity. Without the last term of `kept`, it would lengthen it too.
  push = @frame.force_scale * speed * seconds
  turn = push * air.lift
  kept = 1.0 - push * air.drag - 0.5 * turn * turn
  forward = now.forward * kept - now.up * turn
  up = now.up * kept + now.forward * turn

  twist = @frame.moment_scale * speed * seconds
  pitch_rate = now.pitch_rate + twist * (air.moment * speed - @frame.damping * now.pitch_rate)
  nose_x = now.nose_x - now.nose_y * (pitch_rate * seconds)
  nose_y = now.nose_y + now.nose_x * (pitch_rate * seconds)

  // One step of Newton's method brings the nose's vector back to a length of 1.
  shrink = 1.5 - 0.5 * (nose_x * nose_x + nose_y * nose_y)
  limit = @energy() + energy_slack
  Motion {
    x: now.x + forward * seconds,
    height: now.height + (up - 0.5 * gravity * seconds) * seconds,
    forward,
    up: up - gravity * seconds,
    nose_x: nose_x * shrink,
    nose_y: nose_y * shrink,
    pitch_rate,
    energy_limit: if limit < now.energy_limit { limit } else { now.energy_limit },
    steps: now.steps +% 1,  // A flight ends long before this wraps.
  }
}

// Scores a flight that's over.
pub fn Plane.score(self) -> Score {
  claim if result is :landed(_) {
    not @motion.height.is_nan()
      and not @motion.x.is_nan()
      and not @motion.forward.is_nan()
      and not @motion.up.is_nan()
  }

  claim if result is :landed(millimetres) {
    @motion.height <= 0.0
      and energy_of(@motion) <= @motion.energy_limit
      and millimetres.abs() < impossible_distance
  }

  if not (@motion.height <= 0.0 and @is_physical()) { return :blew_up }

  // The last step ends below the floor, so go back along it to where the plane touched.
  overshoot = F64(@motion.height) * F64(@motion.forward) / F64(@motion.up)
  millimetres = ((F64(@motion.x) - overshoot) * 1000.0).round()
  :landed(millimetres.to_int(1 - impossible_distance, impossible_distance - 1) else return :blew_up)
}

pub data Point { x: F64, height: F64 }

// The path has the point of release, and then a point for each step.
pub data Flight { path: List<Point>, score: Score }

// Returns the plane as it will be when its flight is over.
pub spec fn Plane.at_rest(self) -> Plane {
  decreases max_steps - Int(@motion.steps)

  if @is_aloft() { @stepped().at_rest() } else { self }
}

// Returns the plane this many steps later.
pub spec fn Plane.after(self, steps: Int) -> Plane {
  decreases steps

  if steps <= 0 { self } else { @stepped().after(steps - 1) }
}

// The claims have their own formula and numbers, so that a slip in the code's doesn't change them.
spec fn energy_of(motion: Motion<F32, u32>) -> F32 {
  0.5 * (motion.forward * motion.forward + motion.up * motion.up) + 9.81 * motion.height
}

// A flight that gets a distance never had more energy than at any earlier step, its throw included,
// beyond what would lift it a millimetre.
pub proof fn no_landing_on_energy_from_nowhere(thrown: Plane, earlier: Int, later: Int) {
  require 0 <= earlier <= later, thrown.at_rest().score() is :landed(_)
  decreases earlier

  claim energy_of(thrown.after(later).motion) <= energy_of(thrown.after(earlier).motion) + 0.01

  if earlier > 0 {
    no_landing_on_energy_from_nowhere(thrown.stepped(), earlier - 1, later - 1)
  } else {
    stays_under_its_limit(thrown, 0)
    if later > 0 { stays_under_its_limit(thrown.stepped(), later - 1) }
  }
}

proof fn stays_under_its_limit(plane: Plane, steps: Int) {
  require steps >= 0, plane.at_rest().is_physical()
  decreases steps

  claim plane.after(steps).energy() <= plane.motion.energy_limit
  claim plane.is_aloft() or identical(plane.after(steps), plane)

  if steps > 0 { stays_under_its_limit(plane.stepped(), steps - 1) }
}

pub fn fly(thrown: Plane) -> Flight {
  claim result.score == thrown.at_rest().score()

  var plane = copy thrown, path: List<Point> = [thrown.position()]
  while plane.is_aloft() {
    invariant identical(plane.at_rest(), thrown.at_rest())
    decreases max_steps - Int(plane.motion.steps)

    plane = plane.stepped()
    path.push(plane.position())
  }

  Flight { path, score: plane.score() }
}

fn Plane.position(self) -> Point { Point { x: @motion.x, height: @motion.height } }
