// A champion with the settings that bred it, and the JSON file that they're saved in.
import json { Json }
import ./design { Design, Feature, feature_count }
import ./evolution { Champion }
import ./team { Trials }

pub type Generations = u32 where it >= 1

// These are all that a champion depends on.
pub data Recipe { seed: u64, generations: Generations, trials: Trials }
pub data Pedigree { recipe: Recipe, champion: Champion }

// JSON writes a float with enough digits to read back the same bits. A flight that blew up has a
// distance of null.
data Saved {
  seed: u64,
  generations: Generations,
  trials: Trials,
  born_in_generation: u32,
  distance_mm: Int?,
  design: Map<Text, F64>,
} where born_in_generation <= generations, "the champion was born after the last generation"

Saved is Json {
  is_saved = true
  writes_null = true
}

pub type BadDesign = missing(Feature) | unfoldable(Feature) | unknown_feature(Text)

BadDesign is Shown {
  fn text(self) -> Text {
    match self {
      :missing(feature) => "the design has no {feature.name}"
      :unfoldable(feature) => {
        kind = if feature.is_whole { "a whole number " } else { "" }
        "{feature.name} must be {kind}from {feature.low} to {feature.high}"
      }
      :unknown_feature(name) => "a design has no feature called {name}"
    }
  }
}

pub fn Pedigree.to_json(self) -> Text {
  saved = Saved {
    seed: @recipe.seed,
    generations: @recipe.generations,
    trials: @recipe.trials,
    born_in_generation: u32(@champion.generation),
    distance_mm: match @champion.score {
      :landed(millimetres) => millimetres
      :blew_up => none
    },
    design: Map.of(Feature.all, feature => (copy feature.name, @champion.design.get(feature))),
  }

  json.pretty(json.encode(saved)) + "\n"
}

pub fn Pedigree.from_json(text: [u8]) -> Pedigree {
  saved = json.decode<Saved>(text)
  Pedigree {
    recipe: Recipe { seed: saved.seed, generations: saved.generations, trials: saved.trials },
    champion: Champion {
      design: design_from(saved.design),
      score: if saved.distance_mm is some(millimetres) { :landed(millimetres) } else { :blew_up },
      generation: saved.born_in_generation,
    },
  }
}

fn design_from(named: Map<Text, F64>) -> Design {
  for name, _ in named {
    if Feature.from_name(name) is none { fail BadDesign.unknown_feature(name) }
  }

  var values = [0.0; feature_count]
  for i, feature in Feature.all {
    values[i] = named.get(feature.name) else fail BadDesign.missing(feature)
    if not feature.allows(values[i]) { fail BadDesign.unfoldable(feature) }
  }

  Design.nearest(values)  // They're all allowed, so this changes nothing.
}
