import ./samples { Dials, champion, dialed, glider, spoiled }

expect Stage.all.size == flyer.stage_count

fn bits(motion: Motion<F32, u32>) -> List<u32> {
  position = [motion.x, motion.height, motion.forward, motion.up].map(value => value.bits())
  position + [motion.nose_x, motion.nose_y, motion.pitch_rate].map(value => value.bits())
}

// A score is rounded to a millimetre, so comparing scores alone could miss a slip in the last bit.
// Returns how many steps the flight took.
fn compare_every_step(thrown: Plane, lane: Lane) -> Int {
  var plane = copy thrown, formation = Formation.empty()
  formation.put(lane, Flyer.new(plane))
  while plane.is_aloft() {
    plane = plane.stepped()
    for stage in Stage.all { formation.run(stage) }
    expect bits(formation.motion(lane)) == bits(plane.motion)
  }

  // Doubting an ordinary flight would still give the right score, but 20 times as slowly.
  expect formation.flyer(lane).score() == plane.score()
  plane.motion.steps
}

test "the stages are the plain step, to the last bit" (dials: Dials, lane: Lane) {
  _ = compare_every_step(Plane.thrown(dialed(dials)), lane)
}

test "the stages keep to the plain step for the whole of a champion's flight" {
  expect compare_every_step(Plane.thrown(champion()), 5) > 3500
}

test "an audit vouches for a glide, and stops a plane that gains energy" {
  var formation = Formation.empty()
  formation.put(0, Flyer.new(Plane.thrown(glider())))
  formation.put(1, Flyer.new(spoiled(:negative_drag)))
  for stage in Stage.all { formation.run(stage) }
  expect formation.audit(1) == 0xfffe
  expect formation.flyer(1).score() is none
}
