// A champion with the settings that bred it, and the JSON file that they're saved in.
import json { Json }
import ./design { Design, Feature, feature_count }
import ./evolution { Champion }
import ./recipe { Generations, Recipe, Throws, Trials }

pub data Pedigree { recipe: Recipe, champion: Champion }

// JSON writes a float with enough digits to read back the same bits. A flight that blew up has a
// distance of null. A single throw isn't written, so that file is as it was before there were any.
data Saved {
  seed: u64,
  generations: Generations,
  trials: Trials,
  throws: Throws = 1,
  born_in_generation: u32,
  distance_mm: Int?,
  design: Map<Text, F64>,
} where born_in_generation <= generations, "the champion was born after the last generation"

Saved is Json {
  is_saved = true
  writes_null = true
  omits_defaults = true
}

pub type BadDesign = missing(Feature) | unfoldable(Feature) | unknown_feature(Text)

BadDesign is Shown {
  fn text(self) -> Text {
    match self {
      :missing(feature) => "the design has no {feature.name}"
      :unfoldable(feature) => {
        kind = if feature.is_whole { "a whole number " } else { "" }
        "{feature.name} must be {kind}from {feature.low} to {feature.high}"
      }
      :unknown_feature(name) => "a design has no feature called {name}"
    }
  }
}

pub data NoDistance {}

NoDistance is Shown {
  fn text(self) -> Text { "it has no distance_mm" }
}

pub fn Pedigree.to_json(self) -> Text {
  require @champion.generation <= @recipe.generations

  // What's saved is accepted, and reads back to the last bit.
  claim identical(Pedigree.from_json(result), self) by { reads_back(result, Saved.of(self), self) }

  saved = Saved.of(self)
  text = json.pretty(json.encode(saved)) + "\n"
  prove json.means(text, saved)
  if saved.distance_mm is none and not has_distance(text) { panic("a null wasn't written") }
  text
}

pub fn Pedigree.from_json(text: [u8]) -> Pedigree {
  saved = json.decode<Saved>(text)
  if saved.distance_mm is none and not has_distance(text) { fail NoDistance {} }
  saved.pedigree()
}

// Decoding can't tell a null distance from a missing one.
fn has_distance(text: [u8]) -> Bool {
  document = json.parse(text) catch _ { return false }
  document.root().get("distance_mm") is not none
}

proof fn reads_back(text: Str, saved: Saved, pedigree: Pedigree) {
  require json.means(text, saved), saved.records(pedigree)
  require saved.distance_mm is not none or has_distance(text)

  claim identical(Pedigree.from_json(text), pedigree)

  prove json.decode<Saved>(text) succeeds
  prove json.is_copy(json.decode<Saved>(text), saved)
  prove json.decode<Saved>(text).records(pedigree)
}

spec fn Saved.records(self, pedigree: Pedigree) -> Bool {
  Recipe { seed: @seed, generations: @generations, trials: @trials, throws: @throws }
      == pedigree.recipe
    and @born_in_generation == pedigree.champion.generation
    and match pedigree.champion.score {
      :landed(millimetres) => @distance_mm == millimetres
      :blew_up => @distance_mm is none
    }
    and names_values(@design, pedigree.champion.design)
}

spec fn names_values(named: Map<Text, F64>, design: Design) -> Bool {
  (every name, _ in named { Feature.from_name(name) is not none }) and every i in 0..feature_count {
    named.get(Feature.all[i].name) is some(value) and identical(value, design.values[i])
  }
}

fn Saved.of(pedigree: Pedigree) -> Saved {
  claim result.records(pedigree)

  (recipe, champion) = (pedigree.recipe, pedigree.champion)
  Saved {
    seed: recipe.seed,
    generations: recipe.generations,
    trials: recipe.trials,
    throws: recipe.throws,
    born_in_generation: u32(champion.generation),
    distance_mm: match champion.score {
      :landed(millimetres) => millimetres
      :blew_up => none
    },
    design: Map.of(Feature.all, feature => (copy feature.name, champion.design.get(feature))),
  }
}

fn Saved.pedigree(self) -> Pedigree {
  claim every original: Pedigree {
    if @records(original) { succeeds and identical(result, original) }
  }

  Pedigree {
    recipe: Recipe { seed: @seed, generations: @generations, trials: @trials, throws: @throws },
    champion: Champion {
      design: design_from(@design),
      score: if @distance_mm is some(millimetres) { :landed(millimetres) } else { :blew_up },
      generation: @born_in_generation,
    },
  }
}

fn design_from(named: Map<Text, F64>) -> Design {
  claim every design: Design {
    if names_values(named, design) { succeeds and identical(result, design) }
  }

  for name, _ in named {
    if Feature.from_name(name) is none { fail BadDesign.unknown_feature(name) }
  }

  var values = [0.0; feature_count]
  for i, feature in Feature.all {
    invariant every j in 0..i {
      Feature.all[j].allows(values[j])
        and named.get(Feature.all[j].name) is some(value)
        and identical(value, values[j])
    }

    values[i] = named.get(feature.name) else fail BadDesign.missing(feature)
    if not feature.allows(values[i]) { fail BadDesign.unfoldable(feature) }
  }

  Design.new(values)
}
