import ./samples

expect Feature.all.size == feature_count

test "the nearest design can be folded, and is its own nearest" (wanted: [i16; feature_count]) {
  var values = [0.0; feature_count]
  for i, tenths in wanted { values[i] = F64(tenths) / 10.0 }
  nearest = Design.nearest(values)
  for feature in Feature.all { expect feature.allows(nearest.get(feature)) }
  expect Design.nearest(nearest.values) == nearest
}

test "a design can be folded whatever was wanted" {
  nearest = Design.nearest([each(F64.nan(), F64.infinity(), -F64.infinity()); feature_count])
  for feature in Feature.all { expect feature.allows(nearest.get(feature)) }
}

test "only folds are rounded" {
  expect samples.altered(samples.glider(), :nose_folds, 2.6).get(:nose_folds) == 3.0
  expect samples.altered(samples.glider(), :dihedral, 2.6).get(:dihedral) == 2.6
  expect not Feature.nose_folds.allows(2.6)
  expect not Feature.dihedral.allows(F64.nan())
}
