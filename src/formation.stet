// Sixteen planes side by side, one in each vector lane.
import masks
import ./airframe { Airframe }
import ./design { Designs, Lane, lanes }
import ./flight { Motion, Plane }
import ./flyer { Flyer, Pushed, Stage, Workings, stage_count }

type Row = [F32; lanes]

const zeros: Row = [F32(0); lanes]

pub type Formation {
  frames: Airframe<Row>,
  motions: Motion<Row, [u32; lanes]>,
  ceilings: Row = zeros,
  work: Workings<Row> = Workings.filled(zeros),
}

// Returns what's in each lane.
pub spec fn Formation.flyers(self) -> [Flyer] {
  opaque

  claim result.size == lanes
  claim every lane in 0..lanes { identical(result[lane], @flyer(lane)) }

  range_list(0, lanes).map(lane => @flyer(lane))
}

pub spec fn all_after(flyers: [Flyer], stage: Stage) -> [Flyer] {
  opaque

  flyers.map(flyer => flyer.after(stage))
}

pub inline fn Formation.run(edit self, stage: Stage) {
  claim identical(@flyers(), all_after((old self).flyers(), stage))

  for lane in 0..lanes {
    invariant every k in 0..lanes {
      identical(
        @flyers()[k],
        if k < lane { (old self).flyers()[k].after(stage) } else { (old self).flyers()[k] },
      )
    }

    @run_lane(lane, stage)
  }
}

// Editing a whole Flyer here would make a development build several times slower.
inline fn Formation.run_lane(edit self, lane: Lane, stage: Stage) {
  claim identical(@flyers()[lane], (old self).flyers()[lane].after(stage))
  claim every k in 0..lanes { k == lane or identical(@flyers()[k], (old self).flyers()[k]) }

  frame = @frame(lane)
  now = @motion(lane)
  work = @workings(lane)
  match stage {
    :speed => (@work.speed[lane], @ceilings[lane]) = flyer.find_speed(now, @ceilings[lane])
    :airflow => (@work.per_speed[lane], @work.elevators[lane]) = flyer.find_airflow(frame, work)
    :attack => (@work.sine[lane], @work.cosine[lane], @work.attached[lane]) =
      flyer.find_attack(frame, now, work)
    :stall => @work.attached[lane] = 1.0 / work.attached
    :coefficients => (@work.lift[lane], @work.drag[lane], @work.moment[lane]) =
      flyer.find_coefficients(frame, work)
    :forces => {
      Pushed { x, height, forward, up, pitch_rate } = flyer.apply_forces(frame, now, work)
      @motions.pitch_rate[lane] = pitch_rate
      (@motions.x[lane], @motions.height[lane]) = (x, height)
      (@motions.forward[lane], @motions.up[lane]) = (forward, up)
    }
    :nose => (@motions.nose_x[lane], @motions.nose_y[lane]) = flyer.turn_nose(now)
  }
}

// Ends a burst of steps. Returns a bit for each lane, which is set if it has no more flying to do.
pub inline fn Formation.audit(edit self, steps: u16) -> u16 {
  claim every lane in 0..lanes {
    identical(@flyers()[lane], (old self).flyers()[lane].counted(steps))
  }

  for lane in 0..lanes {
    @motions.steps[lane] = @flyer(lane).counted(steps).plane.motion.steps
  }

  masks.bitmask_x16(lane => (@motions.height[lane] <= 0.0) | @flyer(lane).is_in_doubt())
}

// An empty lane is all zeros, which is a plane on the floor. Leaving an old plane there would be
// slow, as its pitch rate could die away into subnormal numbers.
pub fn Formation.empty() -> Formation {
  Formation {
    frames: Airframe {
      lift_slope: zeros,
      stall: zeros,
      base_drag: zeros,
      induced_drag: zeros,
      ideal_lift: zeros,
      elevator_moment: zeros,
      elevator_flex: zeros,
      droop_moment: zeros,
      stability: zeros,
      damping: zeros,
      force_scale: zeros,
      moment_scale: zeros,
    },
    motions: Motion {
      x: zeros,
      height: zeros,
      forward: zeros,
      up: zeros,
      nose_x: zeros,
      nose_y: zeros,
      pitch_rate: zeros,
      energy_limit: zeros,
      steps: [u32(0); lanes],
    },
  }
}

// Folds and throws a plane in each lane.
pub simd fn Formation.line_up(edit self, designs: Designs) {
  claim every lane in 0..lanes {
    identical(@flyers()[lane], Flyer.new(Plane.thrown(designs.get(lane))))
  }

  for lane in 0..lanes { @put(lane, Flyer.new(Plane.thrown(designs.get(lane)))) }
}

const nobody = Formation.empty().flyer(0)

pub fn Formation.clear(edit self, lane: Lane) { @put(lane, nobody) }

pub inline fn Formation.flyer(self, lane: Lane) -> Flyer {
  plane = Plane { frame: @frame(lane), motion: @motion(lane) }
  Flyer { plane, ceiling: @ceilings[lane], work: @workings(lane) }
}

inline fn Formation.workings(self, lane: Lane) -> Workings<F32> {
  Workings {
    speed: @work.speed[lane],
    per_speed: @work.per_speed[lane],
    elevators: @work.elevators[lane],
    sine: @work.sine[lane],
    cosine: @work.cosine[lane],
    attached: @work.attached[lane],
    lift: @work.lift[lane],
    drag: @work.drag[lane],
    moment: @work.moment[lane],
  }
}

inline fn Formation.frame(self, lane: Lane) -> Airframe<F32> {
  Airframe {
    lift_slope: @frames.lift_slope[lane],
    stall: @frames.stall[lane],
    base_drag: @frames.base_drag[lane],
    induced_drag: @frames.induced_drag[lane],
    ideal_lift: @frames.ideal_lift[lane],
    elevator_moment: @frames.elevator_moment[lane],
    elevator_flex: @frames.elevator_flex[lane],
    droop_moment: @frames.droop_moment[lane],
    stability: @frames.stability[lane],
    damping: @frames.damping[lane],
    force_scale: @frames.force_scale[lane],
    moment_scale: @frames.moment_scale[lane],
  }
}

inline fn Formation.motion(self, lane: Lane) -> Motion<F32, u32> {
  Motion {
    x: @motions.x[lane],
    height: @motions.height[lane],
    forward: @motions.forward[lane],
    up: @motions.up[lane],
    nose_x: @motions.nose_x[lane],
    nose_y: @motions.nose_y[lane],
    pitch_rate: @motions.pitch_rate[lane],
    energy_limit: @motions.energy_limit[lane],
    steps: @motions.steps[lane],
  }
}

pub inline fn Formation.put(edit self, lane: Lane, flyer: Flyer) {
  claim identical(@flyers()[lane], flyer)
  claim every k in 0..lanes { k == lane or identical(@flyers()[k], (old self).flyers()[k]) }

  plane = flyer.plane
  @frames.lift_slope[lane] = plane.frame.lift_slope
  @frames.stall[lane] = plane.frame.stall
  @frames.base_drag[lane] = plane.frame.base_drag
  @frames.induced_drag[lane] = plane.frame.induced_drag
  @frames.ideal_lift[lane] = plane.frame.ideal_lift
  @frames.elevator_moment[lane] = plane.frame.elevator_moment
  @frames.elevator_flex[lane] = plane.frame.elevator_flex
  @frames.droop_moment[lane] = plane.frame.droop_moment
  @frames.stability[lane] = plane.frame.stability
  @frames.damping[lane] = plane.frame.damping
  @frames.force_scale[lane] = plane.frame.force_scale
  @frames.moment_scale[lane] = plane.frame.moment_scale
  @motions.x[lane] = plane.motion.x
  @motions.height[lane] = plane.motion.height
  @motions.forward[lane] = plane.motion.forward
  @motions.up[lane] = plane.motion.up
  @motions.nose_x[lane] = plane.motion.nose_x
  @motions.nose_y[lane] = plane.motion.nose_y
  @motions.pitch_rate[lane] = plane.motion.pitch_rate
  @motions.energy_limit[lane] = plane.motion.energy_limit
  @motions.steps[lane] = plane.motion.steps
  @ceilings[lane] = flyer.ceiling
  @work.speed[lane] = flyer.work.speed
  @work.per_speed[lane] = flyer.work.per_speed
  @work.elevators[lane] = flyer.work.elevators
  @work.sine[lane] = flyer.work.sine
  @work.cosine[lane] = flyer.work.cosine
  @work.attached[lane] = flyer.work.attached
  @work.lift[lane] = flyer.work.lift
  @work.drag[lane] = flyer.work.drag
  @work.moment[lane] = flyer.work.moment
}

pub spec fn all_staged(flyers: [Flyer], stages: Int) -> [Flyer] {
  opaque

  claim result.size == flyers.size
  claim every i in 0..flyers.size { identical(result[i], flyers[i].staged(stages)) }

  flyers.map(flyer => flyer.staged(stages))
}

pub proof fn no_stages(flyers: [Flyer], stages: Int) {
  about all_staged(flyers, stages)
  claim if stages == 0 { identical(all_staged(flyers, stages), flyers) }
}

pub proof fn the_next_stage(flyers: [Flyer], stages: Int, stage: Stage) {
  about all_after(all_staged(flyers, stages), stage)
  claim if stages >= 0 and stages % stage_count == Int(stage) {
    identical(all_after(all_staged(flyers, stages), stage), all_staged(flyers, stages + 1))
  }
}

pub proof fn the_nose_can_wait(flyers: [Flyer], stage: Stage) {
  about all_after(all_after(flyers, stage), :nose)
  claim if stage is :speed | :airflow {
    identical(
      all_after(all_after(flyers, stage), :nose),
      all_after(all_after(flyers, :nose), stage),
    )
  }
}
