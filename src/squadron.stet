// Flies many planes side by side, one in each vector lane. The physics is the flight module's own,
// so each plane gets exactly the score that it would get alone, about 15 times as fast.
import ./airframe { Airframe }
import ./flight { Motion, Plane, Score }

// A step is one long chain of operations, so it takes several vectors to keep a core busy.
const lanes = 32

// Between bursts of this many steps, planes that are down give up their lanes to new ones.
const burst_steps = 64

type Lane = Int where 0 <= it < lanes
type Row = [F32; lanes]
type Squadron { frames: Airframe<Row>, motions: Motion<Row, [u32; lanes]> }

pub fn scores(planes: [Plane]) -> List<Score> {
  // This is the score that `flight.fly` gives.
  claim result.size == planes.size
  claim every i in 0..planes.size { result[i] == planes[i].at_rest().score() }

  var squadron = Squadron.grounded(), results = List<Score>.filled(planes.size, :blew_up)

  // A lane's occupant is the index of its plane, whose result hasn't been filled in yet.
  var occupants: [Size?; lanes] = [none; lanes], launched: Size = 0
  while launched < planes.size or occupants.any(occupant => occupant is not none) {
    for lane in 0..lanes {
      invariant is_on_course(planes[..launched], squadron, occupants, results)

      if occupants[lane] is none and launched < planes.size {
        squadron.put(lane, planes[launched])
        occupants[lane] = launched
        launched += 1
      }
    }

    squadron.fly_burst()
    for lane in 0..lanes {
      invariant is_on_course(planes[..launched], squadron, occupants, results)

      if occupants[lane] is some(index) and not squadron.plane(lane).is_aloft() {
        results[index] = squadron.plane(lane).score()
        occupants[lane] = none
      }
    }
  }

  results
}

// Each plane that's been launched either has its result, or is in a lane on its way to that result.
spec fn is_on_course(
  launched: [Plane],
  squadron: Squadron,
  occupants: [Size?; lanes],
  results: [Score],
) -> Bool {
  launched.size <= results.size
    and every lane in 0..lanes {
      if occupants[lane] is some(i) {
        i < launched.size and identical(squadron.plane(lane).at_rest(), launched[i].at_rest())
      }
    }
    and every i in 0..launched.size {
      results[i] == launched[i].at_rest().score() or any lane in 0..lanes { occupants[lane] == i }
    }
}

// A plane that's down doesn't move, so empty lanes need no special care.
simd fn Squadron.fly_burst(edit self) {
  claim every k in 0..lanes {
    identical(@plane(k).at_rest(), (old self).plane(k).at_rest())
  }

  for _ in 0..burst_steps {
    invariant every k in 0..lanes {
      identical(@plane(k).at_rest(), (old self).plane(k).at_rest())
    }

    for lane in 0..lanes { @put_motion(lane, @plane(lane).stepped().motion) }
  }
}

fn Squadron.grounded() -> Squadron {
  zeros = [F32(0); lanes]
  Squadron {
    frames: Airframe {
      lift_slope: zeros,
      stall: zeros,
      base_drag: zeros,
      induced_drag: zeros,
      ideal_lift: zeros,
      elevator_moment: zeros,
      elevator_flex: zeros,
      droop_moment: zeros,
      stability: zeros,
      damping: zeros,
      force_scale: zeros,
      moment_scale: zeros,
    },
    motions: Motion {
      x: zeros,
      height: zeros,
      forward: zeros,
      up: zeros,
      nose_x: zeros,
      nose_y: zeros,
      pitch_rate: zeros,
      energy_limit: zeros,
      steps: [u32(0); lanes],
    },
  }
}

inline fn Squadron.plane(self, lane: Lane) -> Plane {
  Plane {
    frame: Airframe {
      lift_slope: @frames.lift_slope[lane],
      stall: @frames.stall[lane],
      base_drag: @frames.base_drag[lane],
      induced_drag: @frames.induced_drag[lane],
      ideal_lift: @frames.ideal_lift[lane],
      elevator_moment: @frames.elevator_moment[lane],
      elevator_flex: @frames.elevator_flex[lane],
      droop_moment: @frames.droop_moment[lane],
      stability: @frames.stability[lane],
      damping: @frames.damping[lane],
      force_scale: @frames.force_scale[lane],
      moment_scale: @frames.moment_scale[lane],
    },
    motion: Motion {
      x: @motions.x[lane],
      height: @motions.height[lane],
      forward: @motions.forward[lane],
      up: @motions.up[lane],
      nose_x: @motions.nose_x[lane],
      nose_y: @motions.nose_y[lane],
      pitch_rate: @motions.pitch_rate[lane],
      energy_limit: @motions.energy_limit[lane],
      steps: @motions.steps[lane],
    },
  }
}

fn Squadron.put(edit self, lane: Lane, plane: Plane) {
  @frames.lift_slope[lane] = plane.frame.lift_slope
  @frames.stall[lane] = plane.frame.stall
  @frames.base_drag[lane] = plane.frame.base_drag
  @frames.induced_drag[lane] = plane.frame.induced_drag
  @frames.ideal_lift[lane] = plane.frame.ideal_lift
  @frames.elevator_moment[lane] = plane.frame.elevator_moment
  @frames.elevator_flex[lane] = plane.frame.elevator_flex
  @frames.droop_moment[lane] = plane.frame.droop_moment
  @frames.stability[lane] = plane.frame.stability
  @frames.damping[lane] = plane.frame.damping
  @frames.force_scale[lane] = plane.frame.force_scale
  @frames.moment_scale[lane] = plane.frame.moment_scale
  @put_motion(lane, plane.motion)
}

inline fn Squadron.put_motion(edit self, lane: Lane, motion: Motion<F32, u32>) {
  @motions.x[lane] = motion.x
  @motions.height[lane] = motion.height
  @motions.forward[lane] = motion.forward
  @motions.up[lane] = motion.up
  @motions.nose_x[lane] = motion.nose_x
  @motions.nose_y[lane] = motion.nose_y
  @motions.pitch_rate[lane] = motion.pitch_rate
  @motions.energy_limit[lane] = motion.energy_limit
  @motions.steps[lane] = motion.steps
}
