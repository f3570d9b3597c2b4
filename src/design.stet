// What can be chosen about a plane and its throw.

// A plane is folded from one sheet of A4, and these ranges keep every design foldable. The clip's
// position is measured back from the nose.
pub table Feature | label: Str       | unit: Str | low: F64 | high: F64 | is_whole: Bool {
  nose_folds      | "nose folds"     | ""        | 0.0      | 6.0       | true
  fold_depth      | "fold depth"     | "mm"      | 8.0      | 28.0      | false
  corner_folds    | "corner folds"   | "%"       | 0.0      | 95.0      | false
  keel_depth      | "keel depth"     | "mm"      | 5.0      | 45.0      | false
  winglet_height  | "winglet height" | "mm"      | 0.0      | 30.0      | false
  dihedral        | "dihedral"       | "deg"     | 0.0      | 40.0      | false
  nose_droop      | "nose droop"     | "deg"     | 0.0      | 15.0      | false
  elevator_depth  | "elevator depth" | "mm"      | 5.0      | 40.0      | false
  elevator_angle  | "elevator angle" | "deg"     | -5.0     | 40.0      | false
  clip_mass       | "paper clip"     | "g"       | 0.0      | 3.0       | false
  clip_position   | "clip position"  | "%"       | 0.0      | 100.0     | false
  throw_angle     | "throw angle"    | "deg"     | -10.0    | 60.0      | false
}

pub const feature_count = 12

// A hand misses a feature's value by up to its reach, either way. The stride sets the order in
// which the throws go through those misses.
pub data Slip { reach: F64, stride: u8 }

pub table slip_of(feature: Feature) -> Slip? {
  :nose_folds     => none
  :fold_depth     => Slip { reach: 1.0, stride: 69 }
  :corner_folds   => Slip { reach: 2.0, stride: 39 }
  :keel_depth     => Slip { reach: 1.0, stride: 60 }
  :winglet_height => Slip { reach: 1.0, stride: 81 }
  :dihedral       => Slip { reach: 2.0, stride: 28 }
  :nose_droop     => Slip { reach: 1.0, stride: 114 }
  :elevator_depth => Slip { reach: 1.0, stride: 92 }
  :elevator_angle => Slip { reach: 1.0, stride: 101 }
  :clip_mass      => none
  :clip_position  => Slip { reach: 2.0, stride: 22 }
  :throw_angle    => Slip { reach: 3.0, stride: 49 }
}

pub const most_throws = 256

pub type ThrowNumber = Int where 0 <= it < most_throws

// One number for each feature, in the table's order.
pub type Values = [F64; feature_count]

// A plane that can really be folded: each feature allows its value.
pub type Design { pub readonly values: Values }
  claim every i in 0..feature_count { Feature.all[i].allows(@values[i]) }

pub fn Feature.allows(self, value: F64) -> Bool {
  @low <= value <= @high and (not @is_whole or value == value.round())
}

pub inline fn Feature.nearest(self, wanted: F64) -> F64 {
  claim @allows(result)
  claim if @allows(wanted) { result == wanted }

  in_range = if wanted >= @low { min(wanted, @high) } else { @low }  // A NaN becomes `low`.
  if @is_whole { in_range.round() } else { in_range }
}

// Returns what a hand makes of this value in this throw. Throw 0 even keeps the sign of a zero.
inline fn Feature.slipped(self, value: F64, throw: ThrowNumber) -> F64 {
  claim if @allows(value) { @allows(result) }

  slip = slip_of(self) else return value
  if throw == 0 { return value }
  @nearest(value + slip.reach * F64((throw * slip.stride + 128) % 257 - 128) / 128.0)
}

// Each feature has to allow its value.
pub fn Design.new(values: Values) -> Design {
  proved require every i in 0..feature_count { Feature.all[i].allows(values[i]) }

  Design { values }
}

// Returns the foldable design that's closest to these values.
pub fn Design.nearest(wanted: Values) -> Design {
  claim every i in 0..feature_count {
    identical(result.values[i], Feature.all[i].nearest(wanted[i]))
  }

  var values = copy wanted
  for i, feature in Feature.all { values[i] = feature.nearest(wanted[i]) }
  Design { values }
}

pub inline fn Design.get(self, feature: Feature) -> F64 { @values[Int(feature)] }

// Changes one feature, as far as its range allows.
pub fn Design.moved(self, feature: Feature, change: F64) -> Design {
  var values = copy @values
  values[Int(feature)] = feature.nearest(@get(feature) + change)
  Design { values }
}

// Returns the design as it's really folded and thrown in this throw.
pub fn Design.slipped(self, throw: ThrowNumber) -> Design {
  claim every i in 0..feature_count {
    identical(result.values[i], Feature.all[i].slipped(@values[i], throw))
  }

  claim if throw == 0 { identical(result, self) }
  claim identical(result.get(:nose_folds), @get(:nose_folds))
  claim identical(result.get(:clip_mass), @get(:clip_mass))

  var values = copy @values
  for i, feature in Feature.all { values[i] = feature.slipped(@values[i], throw) }
  Design { values }
}

// Designs are made and flown this many at a time, one in each vector lane.
pub const lanes = 16

pub type Lane = Int where 0 <= it < lanes

// A row for each feature, with a number for each lane.
pub type ValueRows = [[F64; lanes]; feature_count]

pub type Designs { rows: ValueRows }
  claim every i in 0..feature_count {
    every lane in 0..lanes { Feature.all[i].allows(@rows[i][lane]) }
  }

pub inline fn Designs.nearest(wanted: ValueRows) -> Designs {
  claim every i in 0..feature_count {
    every lane in 0..lanes {
      identical(result.get(lane).values[i], Feature.all[i].nearest(wanted[i][lane]))
    }
  }

  var rows = copy wanted
  for i in 0..feature_count {
    feature = Feature.all[i]
    for lane in 0..lanes { rows[i][lane] = feature.nearest(wanted[i][lane]) }
  }

  Designs { rows }
}

// A loop here would stop the caller's loop over the lanes from being vectorized.
pub inline fn Designs.get(self, lane: Lane) -> Design {
  Design {
    values: [
      @rows[0][lane],
      @rows[1][lane],
      @rows[2][lane],
      @rows[3][lane],
      @rows[4][lane],
      @rows[5][lane],
      @rows[6][lane],
      @rows[7][lane],
      @rows[8][lane],
      @rows[9][lane],
      @rows[10][lane],
      @rows[11][lane],
    ],
  }
}

// Fills each lane with the design from its source lane, as it is in its throw.
pub fn Designs.slipped(self, sources: [Lane; lanes], throws: [ThrowNumber; lanes]) -> Designs {
  claim every lane in 0..lanes {
    identical(result.get(lane), @get(sources[lane]).slipped(throws[lane]))
  }

  var rows = [[0.0; lanes]; feature_count]
  for lane in 0..lanes {
    slipped = @get(sources[lane]).slipped(throws[lane])
    for i in 0..feature_count { rows[i][lane] = slipped.values[i] }
  }

  Designs { rows }
}
