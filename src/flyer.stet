// One plane in a vector lane, and its step.
//
// This is the flight module's step, cut into short stages so that a squadron can overlap those of
// several formations. Each value is rounded just as it is there, so the two have to change
// together.
//
// Only the checks for blowing up differ. A step has a cheaper and stricter test of its energy, and
// a flight that fails it is left to the flight module to judge.
part flyer_proofs

import ./airframe { Airframe }
import ./flight { Motion, Plane, Score, energy_slack, gravity, max_steps, step_seconds }

const seconds: F32 = step_seconds

// No throw has half of this energy, and below it the rounding is small beside `energy_slack`.
const most_energy = 500.0

// What each stage of a step leaves for the later ones. T is F32 for one plane, or an array.
pub data Workings<T> {
  speed: T,
  per_speed: T,
  elevators: T,
  sine: T,
  cosine: T,
  attached: T,  // this holds its reciprocal until the stage that divides
  lift: T,
  drag: T,
  moment: T,
}

pub inline fn Workings.filled<T: Copy>(value: T) -> Workings<T> {
  Workings {
    speed: value,
    per_speed: value,
    elevators: value,
    sine: value,
    cosine: value,
    attached: value,
    lift: value,
    drag: value,
    moment: value,
  }
}

// `ceiling` is a limit on twice the energy, which allows half of the plain limit's slack. It falls
// to zero for good if it's passed. The plane's own limit is left as it was thrown, and its steps
// are counted in whole bursts.
pub data Flyer { plane: Plane, ceiling: F32, work: Workings<F32> }

// However many bursts it flies, this is the only score that the flyer will give.
pub spec fn Flyer.is_bound_for(self, score: Score) -> Bool {
  opaque

  any plain: Plane { @shadows(plain, 0) and plain.at_rest().score() == score }
}

pub inline fn Flyer.new(plane: Plane) -> Flyer {
  claim result.is_bound_for(plane.at_rest().score())

  has_room = plane.motion.energy_limit >= most_energy + 1.0
  Flyer {
    plane,
    ceiling: if has_room { 2.0 * most_energy } else { 0.0 },
    work: Workings.filled(F32(0)),
  }
}

// This is true after a NaN too.
pub inline fn Flyer.is_in_doubt(self) -> Bool {
  not ((@ceiling > 0.0)
    & (@plane.motion.steps < max_steps)
    & @plane.motion.height.is_finite()
    & (@plane.energy() <= 0.5 * @ceiling))
}

// Scores a flight that's down, unless it may have blown up.
pub inline fn Flyer.score(self) -> Score? {
  claim every due: Score {
    if result is some(score) and @is_bound_for(due) { score == due }
  } by {
    prove every plain: Plane {
      if @shadows(plain, 0) and not @is_in_doubt() and @plane.score() is :landed(_) {
        plain.at_rest().score() == @plane.score()
      }
    } by {
      lower_is_stricter(@ceiling, @ceiling, plain.motion.energy_limit)
    }
  }

  if not @is_in_doubt() and @plane.score() is :landed(millimetres) {
    :landed(millimetres)
  } else {
    none
  }
}

// Running these in order takes a plane that's aloft one step further.
pub type Stage = speed | airflow | attack | stall | coefficients | forces | nose

pub const stage_count = 7

// This many of a step's first stages leave the plane where it is, and don't need its nose. So they
// can overlap the end of the step before, and it does no harm to run them for a step that never
// comes.
pub const early_stages = 2

// Each stage's function returns just the values that it changes, so that a formation only has to
// store those. This says where they go.
pub spec fn Flyer.after(self, stage: Stage) -> Flyer {
  var now = @plane.motion, work = @work, ceiling = @ceiling
  match stage {
    :speed => (work.speed, ceiling) = find_speed(now, ceiling)
    :airflow => (work.per_speed, work.elevators) = find_airflow(@plane.frame, work)
    :attack => (work.sine, work.cosine, work.attached) = find_attack(@plane.frame, now, work)
    :stall => work.attached = 1.0 / work.attached
    :coefficients => (work.lift, work.drag, work.moment) = find_coefficients(@plane.frame, work)
    :forces => {
      Pushed { x, height, forward, up, pitch_rate } = apply_forces(@plane.frame, now, work)
      now = Motion { ..now, x, height, forward, up, pitch_rate }
    }
    :nose => (now.nose_x, now.nose_y) = turn_nose(now)
  }

  Flyer { plane: Plane { frame: @plane.frame, motion: now }, ceiling, work }
}

// Returns the flyer after this many stages, taken in order from the start of a step.
pub spec fn Flyer.staged(self, stages: Int) -> Flyer {
  opaque

  if stages <= 0 {
    self
  } else {
    @staged(stages - 1).after(Stage.all[(stages - 1) % stage_count])
  }
}

// Returns the speed, and the new ceiling.
pub inline fn find_speed(now: Motion<F32, u32>, ceiling: F32) -> (F32, F32) {
  speed_squared = now.forward * now.forward + now.up * now.up
  (speed_squared.sqrt(), lowered(ceiling, now.height.mul_add(2.0 * gravity, speed_squared)))
}

inline fn lowered(ceiling: F32, twice_energy: F32) -> F32 {
  allowed = twice_energy + energy_slack
  lower = if allowed < ceiling { allowed } else { ceiling }
  if twice_energy <= ceiling { lower } else { 0.0 }
}

pub inline fn find_airflow(frame: Airframe<F32>, work: Workings<F32>) -> (F32, F32) {
  per_speed = 1.0 / work.speed
  elevators = frame.elevator_moment / (1.0 + frame.elevator_flex * work.speed * work.speed)
  (per_speed, elevators)
}

pub inline fn find_attack(
  frame: Airframe<F32>,
  now: Motion<F32, u32>,
  work: Workings<F32>,
) -> (F32, F32, F32) {
  sine = (now.forward * now.nose_y - now.up * now.nose_x) * work.per_speed
  steepness = (sine * frame.stall) * (sine * frame.stall)
  cosine = (now.forward * now.nose_x + now.up * now.nose_y) * work.per_speed
  (sine, cosine, 1.0 + steepness * steepness)
}

pub inline fn find_coefficients(frame: Airframe<F32>, work: Workings<F32>) -> (F32, F32, F32) {
  (sine, attached) = (work.sine, work.attached)
  stalled = 1.0 - attached
  normal = sine * (attached * frame.lift_slope + stalled * 1.2)
  lift = normal * work.cosine
  excess = lift - frame.ideal_lift
  drag = frame.base_drag + attached * frame.induced_drag * excess * excess + stalled * normal * sine
  moment = work.elevators - frame.droop_moment - normal * (frame.stability + stalled * 0.15)
  (lift, drag, moment)
}

// These are the parts of a motion that the forces change.
pub data Pushed { x: F32, height: F32, forward: F32, up: F32, pitch_rate: F32 }

// A plane that's down keeps its position and velocity. Its nose may go on turning, since that has
// no part in its score.
pub inline fn apply_forces(
  frame: Airframe<F32>,
  now: Motion<F32, u32>,
  work: Workings<F32>,
) -> Pushed {
  push = frame.force_scale * work.speed * seconds
  turn = push * work.lift
  kept = 1.0 - push * work.drag - 0.5 * turn * turn
  twist = frame.moment_scale * work.speed * seconds
  pitch_rate = now.pitch_rate + twist * (work.moment * work.speed - frame.damping * now.pitch_rate)

  is_aloft = now.height > 0.0
  forward = if is_aloft { now.forward * kept - now.up * turn } else { now.forward }
  up = now.up * kept + now.forward * turn
  height = now.height + (up - 0.5 * gravity * seconds) * seconds
  Pushed {
    x: if is_aloft { now.x + forward * seconds } else { now.x },
    height: if is_aloft { height } else { now.height },
    forward,
    up: if is_aloft { up - gravity * seconds } else { now.up },
    pitch_rate,
  }
}

pub inline fn turn_nose(now: Motion<F32, u32>) -> (F32, F32) {
  nose_x = now.nose_x - now.nose_y * (now.pitch_rate * seconds)
  nose_y = now.nose_y + now.nose_x * (now.pitch_rate * seconds)
  shrink = 1.5 - 0.5 * (nose_x * nose_x + nose_y * nose_y)
  (nose_x * shrink, nose_y * shrink)
}

// A burst doesn't change the score that's due. It may end with the early stages of another step.
pub proof fn a_burst_keeps_its_course(flyer: Flyer, steps: u16, stages: Int) {
  require stages == stage_count * steps or stages == stage_count * steps + early_stages

  claim every due: Score {
    if flyer.is_bound_for(due) { flyer.staged(stages).counted(steps).is_bound_for(due) }
  }

  prove every plain: Plane {
    if flyer.shadows(plain, 0) {
      flyer.staged(stages).counted(steps).is_bound_for(plain.at_rest().score())
    }
  } by {
    a_burst_keeps_shadowing(flyer, plain, steps, stages)
  }
}

// Ends a burst of this many steps. The count stops soon after the limit, so it can't overflow.
pub inline fn Flyer.counted(self, steps: u16) -> Flyer {
  var next = copy self
  next.plane.motion.steps = min(@plane.motion.steps, max_steps) + u32(steps)
  next
}
