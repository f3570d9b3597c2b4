import ./samples

expect Feature.all.size == feature_count

test "the nearest design can be folded, and is its own nearest" (wanted: [i16; feature_count]) {
  var values = [0.0; feature_count]
  for i, tenths in wanted { values[i] = F64(tenths) / 10.0 }
  nearest = Design.nearest(values)
  for feature in Feature.all { expect feature.allows(nearest.get(feature)) }
  expect Design.nearest(nearest.values) == nearest
}

test "a design can be folded whatever was wanted" {
  nearest = Design.nearest([each(F64.nan(), F64.infinity(), -F64.infinity()); feature_count])
  for feature in Feature.all { expect feature.allows(nearest.get(feature)) }
}

test "only folds are rounded" {
  expect samples.altered(samples.glider(), :nose_folds, 2.6).get(:nose_folds) == 3.0
  expect samples.altered(samples.glider(), :dihedral, 2.6).get(:dihedral) == 2.6
  expect not Feature.nose_folds.allows(2.6)
  expect not Feature.dihedral.allows(F64.nan())
}

// These are the reaches and strides, in the features' order. Shared champions depend on them, so
// they're written out again here, where a change to `slip_of` can't change them too.
const reaches = [0, 1, 2, 1, 1, 2, 1, 1, 1, 0, 2, 3]
const strides = [0, 69, 39, 60, 81, 28, 114, 92, 101, 0, 22, 49]

test "every throw slips by the formula, and stops at the end of a range" (dials: samples.Dials) {
  exact = samples.dialed(dials)
  for k in 0..256 {
    slipped = exact.slipped(k)
    for i, feature in Feature.all {
      miss = F64(reaches[i] * ((k * strides[i] + 128) % 257 - 128)) / 128.0
      expect slipped.values[i] == (exact.values[i] + miss).clamp(feature.low, feature.high)
    }
  }
}

test "throw 0 is exact to the last bit" {
  exact = samples.altered(samples.glider(), :throw_angle, -0.0)
  expect exact.slipped(0).values.map(x => x.bits()) == exact.values.map(x => x.bits())
}
