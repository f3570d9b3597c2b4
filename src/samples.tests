// Designs for other modules' tests.
import ./design { Design, Feature, feature_count }
import ./flight { Plane }

// A good plane, which climbs steeply, levels off and glides.
pub fn glider() -> Design {
  Design.nearest([2.0, 11.6, 95.0, 25.7, 30.0, 20.8, 15.0, 28.7, 7.0, 0.0, 55.0, 50.0])
}

// The README's champion, which stays up for 14 seconds.
pub fn champion() -> Design {
  Design.nearest([
    1.0, 21.555484430903306, 95.0, 26.197684705347598, 29.93847292350778, 20.840812298475438, 15.0,
    24.53514779286867, 6.305076476434748, 0.0, 56.813264794194296, 50.85714744522643,
  ])
}

pub fn altered(original: Design, feature: Feature, value: F64) -> Design {
  var values = copy original.values
  values[Int(feature)] = value
  Design.nearest(values)
}

// Each dial sets one feature, from its lowest value at 0 to its highest at 255.
pub type Dials = [u8; feature_count]

pub fn dialed(dials: Dials) -> Design {
  var values = [0.0; feature_count]
  for i, feature in Feature.all {
    values[i] = feature.low + (feature.high - feature.low) * F64(dials[i]) / 255.0
  }

  Design.nearest(values)
}

// Ways to spoil a plane so that its flight blows up. No foldable design is known to do these.
pub type Defect =
  | not_a_number
  | infinite_lift
  | too_stiff_for_the_step
  | negative_drag
  | never_lands

pub fn spoiled(defect: Defect) -> Plane {
  var plane = Plane.thrown(glider())
  match defect {
    :not_a_number => plane.frame.stability = F32.nan()
    :infinite_lift => plane.frame.lift_slope = F32.infinity()
    :too_stiff_for_the_step => plane.frame.moment_scale = 1e5
    :negative_drag => plane.frame.base_drag = -0.01
    :never_lands => plane.motion.height = 1000.0
  }

  plane
}
