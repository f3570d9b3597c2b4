import ./samples { Dials, altered, dialed, glider }

test "the sine is accurate at every angle that a design can have" {
  angle = F64(each(-10..=60)).to_radians()
  expect sine(angle).is_near(angle.sin(), 1e-9)
}

test "folds use up the sheet" {
  wing = Wing.of(glider())
  expect wing.length.is_near(0.297 - 2.0 * 0.0116, 1e-12)
  expect wing.span.is_near(0.210 - 2.0 * 0.0257 - 2.0 * 0.030, 1e-12)
  expect wing.tip_length.is_near(0.05 * wing.length, 1e-12)
}

test "a flat sheet balances in the middle" {
  balance = Balance.of(dialed([0; 12]))
  expect balance.mass.is_near(0.005, 1e-12) and balance.point.is_near(0.297 / 2.0, 1e-12)
}

test "weight in the nose steadies a plane, and weight in the tail upsets it" {
  clipped = altered(glider(), :clip_mass, 1.0)
  expect fold(altered(clipped, :clip_position, 0.0)).stability > fold(glider()).stability
  expect fold(altered(clipped, :clip_position, 100.0)).stability < 0.0
  expect fold(altered(glider(), :nose_folds, 4.0)).stability > fold(glider()).stability
}

test "every design folds into a real plane" (dials: Dials) {
  design = dialed(dials)
  wing = Wing.of(design)
  expect wing.span > 0.0 and 0.0 < wing.tip_length <= wing.length
  expect 0.0 < Balance.of(design).point < wing.length
  expect 5.0 < Throw.of(design).speed < 20.0

  frame = fold(design)
  for value in [frame.lift_slope, frame.base_drag, frame.induced_drag, frame.moment_scale] {
    expect value.is_finite() and value > 0.0
  }
}
