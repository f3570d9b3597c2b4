// Why a flyer's score is the plain flight's.
part of flyer

// The flyer is where the plain plane is, or else its next audit is sure to doubt it. `uncounted` is
// the number of steps since its last one.
spec fn Flyer.shadows(self, plain: Plane, uncounted: Int) -> Bool {
  opaque

  @ceiling <= 2.0 * most_energy
    and (@is_lost(uncounted)
      or (@is_at(plain)
        and plain.motion.steps <= @plane.motion.steps + uncounted
        and is_stricter(@ceiling, plain.motion.energy_limit)))
}

spec fn Flyer.is_lost(self, uncounted: Int) -> Bool {
  @ceiling <= 0.0
    or @plane.motion.steps + uncounted >= max_steps
    or not @plane.motion.height.is_finite()
}

spec fn Flyer.is_at(self, plain: Plane) -> Bool {
  (ours, theirs) = (@plane.motion, plain.motion)
  identical(@plane.frame, plain.frame)
    and identical(
      (ours.x, ours.height, ours.forward, ours.up),
      (theirs.x, theirs.height, theirs.forward, theirs.up),
    )
    and (ours.height <= 0.0
      or identical(
        (ours.nose_x, ours.nose_y, ours.pitch_rate),
        (theirs.nose_x, theirs.nose_y, theirs.pitch_rate),
      ))
}

// The ceiling is below the plain limit by more than their formulas for energy can differ.
spec fn is_stricter(ceiling: F32, limit: F32) -> Bool { 0.5 * ceiling + 0.001 <= limit }

spec fn Flyer.stepped(self) -> Flyer {
  opaque

  @after(:speed)
    .after(:airflow)
    .after(:attack)
    .after(:stall)
    .after(:coefficients)
    .after(:forces)
    .after(:nose)
}

// Lowering a ceiling keeps it stricter.
proof fn lower_is_stricter(ceiling: F32, lower: F32, limit: F32) {
  require 0.0 < lower <= ceiling <= 2.0 * most_energy, is_stricter(ceiling, limit)

  claim is_stricter(lower, limit) and 0.5 * lower <= limit
}

// This is the margin: a plane that's under its ceiling passes the plain test, and its new ceiling
// is stricter than its new limit.
proof fn the_margin_covers_rounding(height: F32, speed_squared: F32, ceiling: F32, limit: F32) {
  spec twice_energy = height.mul_add(2.0 * gravity, speed_squared)
  spec energy = 0.5 * speed_squared + gravity * height

  require 0.0 < height <= F32.max_value(), 0.0 <= speed_squared <= F32.max_value()
  require twice_energy <= ceiling, 0.0 < ceiling <= 2.0 * most_energy, is_stricter(ceiling, limit)

  claim energy <= limit
  claim is_stricter(lowered(ceiling, twice_energy), energy + energy_slack)

  // The ceiling keeps both terms small, so the two formulas round to nearly the same energy.
  prove height <= 100.0 and speed_squared <= 2000.0 and (energy - 0.5 * twice_energy).abs() <= 0.001
}

proof fn the_stages_are_the_plain_step(flyer: Flyer, plain: Plane) {
  require flyer.is_at(plain), plain.is_aloft()

  claim flyer.stepped().is_at(plain.stepped())
}

proof fn overflow_reaches_the_height(flyer: Flyer) {
  spec now = flyer.plane.motion

  require not now.height.is_finite()
    or (now.height > 0.0 and not (now.forward * now.forward + now.up * now.up).is_finite())

  claim not flyer.stepped().plane.motion.height.is_finite()
}

proof fn a_step_keeps_shadowing(flyer: Flyer, plain: Plane, uncounted: Int) {
  require flyer.shadows(plain, uncounted)

  claim flyer.stepped().shadows(plain.stepped(), uncounted + 1)

  (now, next) = (flyer.plane.motion, flyer.stepped())
  speed_squared = now.forward * now.forward + now.up * now.up
  if not now.height.is_finite() or (now.height > 0.0 and not speed_squared.is_finite()) {
    overflow_reaches_the_height(flyer)
  } else {
    if not flyer.is_lost(uncounted) and next.ceiling > 0.0 {
      lower_is_stricter(flyer.ceiling, next.ceiling, plain.motion.energy_limit)
      if now.height > 0.0 {
        the_margin_covers_rounding(
          now.height, speed_squared, flyer.ceiling, plain.motion.energy_limit,
        )
        the_stages_are_the_plain_step(flyer, plain)
      }
    }
  }
}

proof fn all_the_stages_are_a_step(flyer: Flyer, steps: Int) {
  require steps >= 0

  claim identical(
    flyer.staged(stage_count * steps + stage_count),
    flyer.staged(stage_count * steps).stepped(),
  )

  // The depth is `stage_count`, but has to be written as a number.
  unfold flyer.staged(stage_count * steps + stage_count) 7
}

proof fn steps_keep_shadowing(flyer: Flyer, plain: Plane, steps: Int) {
  require steps >= 0, flyer.shadows(plain, 0)
  decreases steps

  claim flyer.staged(stage_count * steps).shadows(plain.after(steps), steps)
  claim identical(plain.after(steps).at_rest(), plain.at_rest())

  if steps > 0 {
    steps_keep_shadowing(flyer, plain, steps - 1)
    all_the_stages_are_a_step(flyer, steps - 1)
    one_step_more(plain, steps - 1)
    a_step_keeps_shadowing(
      flyer.staged(stage_count * (steps - 1)),
      plain.after(steps - 1),
      steps - 1,
    )
  }
}

proof fn one_step_more(plain: Plane, steps: Int) {
  require steps >= 0
  decreases steps

  claim identical(plain.after(steps + 1), plain.after(steps).stepped())

  if steps > 0 { one_step_more(plain.stepped(), steps - 1) }
}

proof fn a_burst_keeps_shadowing(flyer: Flyer, plain: Plane, steps: u16, stages: Int) {
  require flyer.shadows(plain, 0),
    stages == stage_count * steps or stages == stage_count * steps + early_stages

  claim flyer.staged(stages).counted(steps).shadows(plain.after(steps), 0)
  claim identical(plain.after(steps).at_rest(), plain.at_rest())

  steps_keep_shadowing(flyer, plain, steps)

  // The depth is `early_stages`.
  if stages > stage_count * steps { unfold flyer.staged(stages) 2 }
}
