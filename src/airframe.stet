// Folds a design, and works out the few numbers that decide how it flies. The formulas are rules of
// thumb with invented constants, chosen so that each feature has a cost as well as a use.
//
// Lengths are in metres, and masses in kilograms. The only float functions here are those whose
// answers IEEE 754 fixes to the last bit, so that every computer folds the same plane.
import math { pi }
import ./design { Design, Feature }

const sheet_length = 0.297
const sheet_width = 0.210
const sheet_mass = 0.005
const air_density = 1.225

// A throw puts this many joules into the plane and the fingers that hold it.
const throw_energy = 4.0
const finger_mass = 0.02

// The wing from above. Its trailing edge is straight, and its leading edge sweeps back to the tips.
pub data Wing { span: F64, length: F64, tip_length: F64 }

// `point` is the centre of mass, measured back from the nose, and `inertia` is about that point.
pub data Balance { mass: F64, point: F64, inertia: F64 }

// T is F32 for one plane, or an array for several that fly side by side.
pub data Airframe<T> {
  lift_slope: T,       // lift coefficient for each radian of attack
  stall: T,            // 1 over the sine of the angle at which half of the wing has stalled
  base_drag: T,        // drag coefficient at the ideal lift
  induced_drag: T,     // how fast drag grows on either side of the ideal lift
  ideal_lift: T,       // the lift coefficient that the drooped nose suits
  elevator_moment: T,  // how hard the elevators raise the nose at low speed
  elevator_flex: T,    // how readily speed blows the elevators flat
  droop_moment: T,     // how hard the droop lowers the nose
  stability: T,        // how far the weight is ahead of the lift, in chords
  damping: T,          // how much the air resists pitching
  force_scale: T,      // turns a coefficient and a squared speed into an acceleration
  moment_scale: T,     // the same, for an angular acceleration
}

// The velocity at which the plane leaves the hand.
pub data Throw { speed: F64, sine: F64, cosine: F64 }

pub inline fn Wing.of(design: Design) -> Wing {
  length = sheet_length - design.get(:nose_folds) * metres(design, :fold_depth)
  Wing {
    span: sheet_width - 2.0 * (metres(design, :keel_depth) + metres(design, :winglet_height)),
    length,
    tip_length: length * (1.0 - fraction(design, :corner_folds)),
  }
}

inline fn Wing.area(self) -> F64 { @span * (@length + @tip_length) / 2.0 }

// Returns the mean aerodynamic chord, which is the length of a rectangular wing that flies alike.
inline fn Wing.chord(self) -> F64 {
  2.0 / 3.0 * (@length + @tip_length - @length * @tip_length / (@length + @tip_length))
}

pub inline fn Balance.of(design: Design) -> Balance {
  length = Wing.of(design).length
  corners = fraction(design, :corner_folds)
  body_mass = sheet_mass * length / sheet_length

  // These are the mass and position of the nose folds, the rest of the sheet and the clip.
  parts = [
    (sheet_mass - body_mass, metres(design, :fold_depth) / 2.0 + length * corners / 4.0),
    (body_mass, length * (0.5 + corners / 12.0)),
    (kilograms(design, :clip_mass), length * fraction(design, :clip_position)),
  ]

  var mass = 0.0, moment = 0.0
  for (part, at) in parts {
    mass += part
    moment += part * at
  }

  point = moment / mass
  var inertia = body_mass * length * length / 12.0
  for (part, at) in parts { inertia += part * (at - point) * (at - point) }
  Balance { mass, point, inertia }
}

pub inline fn fold(design: Design) -> Airframe<F32> {
  wing = Wing.of(design)
  balance = Balance.of(design)
  chord = wing.chord()
  corners = fraction(design, :corner_folds)
  droop = radians(design, :nose_droop)
  elevator_depth = metres(design, :elevator_depth)

  // Winglets act as extra span, and dihedral tilts some of the lift sideways.
  aspect_ratio = wing.span * (wing.span + 1.9 * metres(design, :winglet_height)) / wing.area()
  upright = 1.0 - squared(sine(radians(design, :dihedral)))
  lift_slope = upright * 2.0 * pi * aspect_ratio / (2.0 + (4.0 + squared(aspect_ratio)).sqrt())
  lift_point = wing.length - chord * (0.75 - 0.1 * corners)
  elevator_lift =
    lift_slope * (elevator_depth / chord).sqrt() * sine(radians(design, :elevator_angle))

  Airframe {
    lift_slope: F32(lift_slope),
    stall: F32(1.0 / (0.25 + 0.2 * corners + 0.5 * droop)),
    base_drag: F32(base_drag(design, wing)),
    induced_drag: F32(1.0 / (0.85 * pi * aspect_ratio * upright)),
    ideal_lift: F32(0.25 * droop),
    elevator_moment: F32(0.25 * elevator_lift),
    elevator_flex: F32(25.0 * squared(elevator_depth)),
    droop_moment: F32(0.03 * droop),
    stability: F32((lift_point - balance.point) / chord),
    damping: F32(0.25 * chord),
    force_scale: F32(0.5 * air_density * wing.area() / balance.mass),
    moment_scale: F32(0.5 * air_density * wing.area() * chord / balance.inertia),
  }
}

inline fn base_drag(design: Design, wing: Wing) -> F64 {
  keel_area = metres(design, :keel_depth) * wing.length
  winglet_area = metres(design, :winglet_height) * wing.tip_length
  friction = 0.009 * (wing.area() + keel_area + 2.0 * winglet_area) / wing.area()

  // The flight is only simulated from the side, so a plane that would roll and weave pays in drag.
  fins = (keel_area + winglet_area) / (wing.span * wing.length)
  weaving = 0.002 / (0.05 + 6.0 * fins * sine(radians(design, :dihedral)))

  bluntness = 1.3 - fraction(design, :corner_folds)
  nose = 0.00008 * bluntness * squared(design.get(:nose_folds)) / wing.chord()
  clip = 0.02 * kilograms(design, :clip_mass) / wing.area()
  elevators = 0.3 * squared(sine(radians(design, :elevator_angle)))
    * metres(design, :elevator_depth) / wing.chord()
  friction + weaving + nose + clip + elevators
}

pub inline fn Throw.of(design: Design) -> Throw {
  keel = metres(design, :keel_depth)
  grip = keel / (keel + 0.004)  // A shallow keel slips from the fingers.
  rise = sine(radians(design, :throw_angle))
  Throw {
    speed: grip * (2.0 * throw_energy / (finger_mass + Balance.of(design).mass)).sqrt(),
    sine: rise,
    cosine: (1.0 - squared(rise)).sqrt(),
  }
}

inline fn metres(design: Design, feature: Feature) -> F64 { design.get(feature) / 1000.0 }
inline fn kilograms(design: Design, feature: Feature) -> F64 { design.get(feature) / 1000.0 }
inline fn fraction(design: Design, feature: Feature) -> F64 { design.get(feature) / 100.0 }
inline fn radians(design: Design, feature: Feature) -> F64 { design.get(feature) * (pi / 180.0) }
inline fn squared(x: F64) -> F64 { x * x }

// A Taylor series that's good to 60 degrees. The library's `sin` only promises to be close, so a
// later compiler could change its last bit, and with it every champion.
inline fn sine(angle: F64) -> F64 {
  var series = 1.0
  for divisor in [110.0, 72.0, 42.0, 20.0, 6.0] { series = 1.0 - series * squared(angle) / divisor }
  angle * series
}
