// Sixteen planes side by side, one in each vector lane.
//
// This is the flight module's step, cut into short stages so that a squadron can overlap those of
// several formations. Each value is rounded just as it is there, so the two have to change
// together.
//
// Only the checks for blowing up differ. A step just notes the largest rise in energy, and an audit
// after each burst of steps either vouches for a flight or leaves it to the flight module to judge.
import masks
import ./airframe { Airframe }
import ./design { Designs, Lane, lanes }
import ./flight { Motion, Plane, Score, energy_slack, gravity, max_steps, step_seconds }

const seconds: F32 = step_seconds

type Row = [F32; lanes]

// The plain check allows a rise of `energy_slack` from any step to any later one. A flight whose
// rises add up to less than half of that is sure to pass.
const most_gained = energy_slack / 2.0

// Energy is rounded differently here, which can change a rise by this share of the energy at most.
const rounding = 1e-6

const zeros: Row = [F32(0); lanes]

// What each stage of a step leaves for the later ones.
data Workings {
  twice_energy: Row = zeros,
  largest_rise: Row = zeros,  // in twice_energy, from one step of this burst to the next
  speed: Row = zeros,
  per_speed: Row = zeros,
  elevators: Row = zeros,
  sine: Row = zeros,
  cosine: Row = zeros,
  attached: Row = zeros,  // this holds its reciprocal until the stage that divides
  lift: Row = zeros,
  drag: Row = zeros,
  moment: Row = zeros,
}

// A plane in a lane. `gained` is at least the sum of all the rises in its energy. Its energy limit
// is left as it was thrown, and its steps are counted in whole bursts.
pub type Flyer { pub readonly plane: Plane, gained: F32 }

// The plane has to be one that's just been thrown.
pub inline fn Flyer.new(plane: Plane) -> Flyer {
  Flyer { plane, gained: rounding * plane.energy() }
}

// This is true after a NaN too.
inline fn Flyer.is_in_doubt(self) -> Bool {
  not ((@gained <= most_gained) & (@plane.motion.steps < max_steps) & @plane.is_physical())
}

// Scores a flight that an audit has stopped, unless it may have blown up.
pub inline fn Flyer.score(self) -> Score? {
  if @is_in_doubt() { none } else { @plane.score() }
}

pub type Formation {
  frames: Airframe<Row>,
  motions: Motion<Row, [u32; lanes]>,
  gained: Row = zeros,
  work: Workings = Workings {},
}

// Running these in order takes each plane that's aloft one step further.
pub type Stage = speed | airflow | attack | stall | coefficients | forces | nose

pub inline fn Formation.run(edit self, stage: Stage) {
  for lane in 0..lanes {
    match stage {
      :speed => @find_speed(lane)
      :airflow => @find_airflow(lane)
      :attack => @find_attack(lane)
      :stall => @work.attached[lane] = 1.0 / @work.attached[lane]
      :coefficients => @find_coefficients(lane)
      :forces => @apply_forces(lane)
      :nose => @turn_nose(lane)
    }
  }
}

inline fn Formation.find_speed(edit self, lane: Lane) {
  now = @motion(lane)
  speed_squared = now.forward * now.forward + now.up * now.up
  @work.speed[lane] = speed_squared.sqrt()

  twice_energy = now.height.mul_add(2.0 * gravity, speed_squared)
  rise = twice_energy - @work.twice_energy[lane]
  largest = @work.largest_rise[lane]
  @work.largest_rise[lane] = if rise > largest { rise } else { largest }
  @work.twice_energy[lane] = twice_energy
}

inline fn Formation.find_airflow(edit self, lane: Lane) {
  frame = @frame(lane)
  speed = @work.speed[lane]
  @work.per_speed[lane] = 1.0 / speed
  @work.elevators[lane] = frame.elevator_moment / (1.0 + frame.elevator_flex * speed * speed)
}

inline fn Formation.find_attack(edit self, lane: Lane) {
  now = @motion(lane)
  per_speed = @work.per_speed[lane]
  sine = (now.forward * now.nose_y - now.up * now.nose_x) * per_speed
  steepness = (sine * @frames.stall[lane]) * (sine * @frames.stall[lane])
  @work.sine[lane] = sine
  @work.cosine[lane] = (now.forward * now.nose_x + now.up * now.nose_y) * per_speed
  @work.attached[lane] = 1.0 + steepness * steepness
}

inline fn Formation.find_coefficients(edit self, lane: Lane) {
  frame = @frame(lane)
  (sine, attached) = (@work.sine[lane], @work.attached[lane])
  stalled = 1.0 - attached
  normal = sine * (attached * frame.lift_slope + stalled * 1.2)
  lift = normal * @work.cosine[lane]
  excess = lift - frame.ideal_lift
  @work.lift[lane] = lift
  @work.drag[lane] =
    frame.base_drag + attached * frame.induced_drag * excess * excess + stalled * normal * sine
  @work.moment[lane] =
    @work.elevators[lane] - frame.droop_moment - normal * (frame.stability + stalled * 0.15)
}

// A plane that's down keeps its position and velocity. Its nose may go on turning, since that has
// no part in its score.
inline fn Formation.apply_forces(edit self, lane: Lane) {
  (frame, now, speed) = (@frame(lane), @motion(lane), @work.speed[lane])
  push = frame.force_scale * speed * seconds
  turn = push * @work.lift[lane]
  kept = minus_half(1.0 - push * @work.drag[lane], turn * turn)
  twist = frame.moment_scale * speed * seconds
  @motions.pitch_rate[lane] =
    now.pitch_rate + twist * (@work.moment[lane] * speed - frame.damping * now.pitch_rate)

  is_aloft = now.height > 0.0
  forward = if is_aloft { now.forward * kept - now.up * turn } else { now.forward }
  up = now.up * kept + now.forward * turn
  height = now.height + (up - 0.5 * gravity * seconds) * seconds
  @motions.x[lane] = if is_aloft { now.x + forward * seconds } else { now.x }
  @motions.height[lane] = if is_aloft { height } else { now.height }
  @motions.forward[lane] = forward
  @motions.up[lane] = if is_aloft { up - gravity * seconds } else { now.up }
}

inline fn Formation.turn_nose(edit self, lane: Lane) {
  now = @motion(lane)
  nose_x = now.nose_x - now.nose_y * (now.pitch_rate * seconds)
  nose_y = now.nose_y + now.nose_x * (now.pitch_rate * seconds)
  shrink = minus_half(1.5, nose_x * nose_x + nose_y * nose_y)
  @motions.nose_x[lane] = nose_x * shrink
  @motions.nose_y[lane] = nose_y * shrink
}

// Halving is exact, so this is the one place where fusing two operations doesn't change a bit.
inline fn minus_half(from: F32, whole: F32) -> F32 { whole.mul_add(-0.5, from) }

// Planes may have changed lanes since the last burst, so its energies are forgotten.
pub inline fn Formation.begin_burst(edit self) {
  @work.twice_energy = [F32.infinity(); lanes]
  @work.largest_rise = zeros
}

// Ends a burst of steps. Returns a bit for each lane, which is set if it has no more flying to do.
pub inline fn Formation.audit(edit self, steps: u16) -> u16 {
  @run(:speed)  // This measures the last step's rise.
  for lane in 0..lanes {
    @gained[lane] += 0.5 * F32(steps) * @work.largest_rise[lane]
    @motions.steps[lane] = @motions.steps[lane] +% u32(steps)  // Only an empty lane's can wrap.
  }

  masks.bitmask_x16(lane => (@motions.height[lane] <= 0.0) | @flyer(lane).is_in_doubt())
}

// An empty lane is all zeros, which is a plane on the floor. Leaving an old plane there would be
// slow, as its pitch rate could die away into subnormal numbers.
pub fn Formation.empty() -> Formation {
  Formation {
    frames: Airframe {
      lift_slope: zeros,
      stall: zeros,
      base_drag: zeros,
      induced_drag: zeros,
      ideal_lift: zeros,
      elevator_moment: zeros,
      elevator_flex: zeros,
      droop_moment: zeros,
      stability: zeros,
      damping: zeros,
      force_scale: zeros,
      moment_scale: zeros,
    },
    motions: Motion {
      x: zeros,
      height: zeros,
      forward: zeros,
      up: zeros,
      nose_x: zeros,
      nose_y: zeros,
      pitch_rate: zeros,
      energy_limit: zeros,
      steps: [u32(0); lanes],
    },
  }
}

// Folds and throws a plane in each lane.
pub simd fn Formation.line_up(edit self, designs: Designs) {
  claim every lane in 0..lanes {
    identical(@flyer(lane).plane, Plane.thrown(designs.get(lane)))
  }

  for lane in 0..lanes { @put(lane, Flyer.new(Plane.thrown(designs.get(lane)))) }
}

const nobody = Formation.empty().flyer(0)

pub fn Formation.clear(edit self, lane: Lane) { @put(lane, nobody) }

pub inline fn Formation.flyer(self, lane: Lane) -> Flyer {
  Flyer { plane: Plane { frame: @frame(lane), motion: @motion(lane) }, gained: @gained[lane] }
}

inline fn Formation.frame(self, lane: Lane) -> Airframe<F32> {
  Airframe {
    lift_slope: @frames.lift_slope[lane],
    stall: @frames.stall[lane],
    base_drag: @frames.base_drag[lane],
    induced_drag: @frames.induced_drag[lane],
    ideal_lift: @frames.ideal_lift[lane],
    elevator_moment: @frames.elevator_moment[lane],
    elevator_flex: @frames.elevator_flex[lane],
    droop_moment: @frames.droop_moment[lane],
    stability: @frames.stability[lane],
    damping: @frames.damping[lane],
    force_scale: @frames.force_scale[lane],
    moment_scale: @frames.moment_scale[lane],
  }
}

inline fn Formation.motion(self, lane: Lane) -> Motion<F32, u32> {
  Motion {
    x: @motions.x[lane],
    height: @motions.height[lane],
    forward: @motions.forward[lane],
    up: @motions.up[lane],
    nose_x: @motions.nose_x[lane],
    nose_y: @motions.nose_y[lane],
    pitch_rate: @motions.pitch_rate[lane],
    energy_limit: @motions.energy_limit[lane],
    steps: @motions.steps[lane],
  }
}

pub inline fn Formation.put(edit self, lane: Lane, flyer: Flyer) {
  plane = flyer.plane
  @frames.lift_slope[lane] = plane.frame.lift_slope
  @frames.stall[lane] = plane.frame.stall
  @frames.base_drag[lane] = plane.frame.base_drag
  @frames.induced_drag[lane] = plane.frame.induced_drag
  @frames.ideal_lift[lane] = plane.frame.ideal_lift
  @frames.elevator_moment[lane] = plane.frame.elevator_moment
  @frames.elevator_flex[lane] = plane.frame.elevator_flex
  @frames.droop_moment[lane] = plane.frame.droop_moment
  @frames.stability[lane] = plane.frame.stability
  @frames.damping[lane] = plane.frame.damping
  @frames.force_scale[lane] = plane.frame.force_scale
  @frames.moment_scale[lane] = plane.frame.moment_scale
  @motions.x[lane] = plane.motion.x
  @motions.height[lane] = plane.motion.height
  @motions.forward[lane] = plane.motion.forward
  @motions.up[lane] = plane.motion.up
  @motions.nose_x[lane] = plane.motion.nose_x
  @motions.nose_y[lane] = plane.motion.nose_y
  @motions.pitch_rate[lane] = plane.motion.pitch_rate
  @motions.energy_limit[lane] = plane.motion.energy_limit
  @motions.steps[lane] = plane.motion.steps
  @gained[lane] = flyer.gained
}
