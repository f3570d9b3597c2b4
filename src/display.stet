// The words that the command prints. None of them depend on the number of workers or the time
// taken, so two friends can compare their whole output.
import codec
import sha256
import ./design { Design, Feature }
import ./evolution { Champion }
import ./flight { Score }
import ./pedigree { Recipe }

type Metres = Decimal(3)

pub fn distance(score: Score) -> Text {
  match score {
    :landed(millimetres) => "{Metres.units(millimetres)} m"
    :blew_up => "no distance (it blew up)"
  }
}

pub fn heading(recipe: Recipe) -> Text {
  generations = Int(recipe.generations).with_noun("generation", "generations")
  "Seed {recipe.seed}: {generations} of {Int(recipe.trials).with_noun("trial", "trials")}"
}

// Progress is shown at generations 1, 2, 5, 10, 20, 50 and so on, since it's quickest at first.
pub fn is_milestone(generation: Size) -> Bool {
  var leading = generation
  while leading >= 10 and leading % 10 == 0 { leading /= 10 }
  leading is 1 | 2 | 5
}

pub fn progress(generation: Size, best: Score) -> Text {
  label = if generation == 0 { "ancestor" } else { "generation {generation}" }
  "  {label.pad_end(17)} {distance(best).pad_start(9)}"
}

// Returns a short hash of every bit of a design, since the table of features is rounded.
pub fn fingerprint(design: Design) -> Text {
  var bits = List<u8>()
  for value in design.values { bits.put_be64(value.bits()) }
  codec.hex(sha256.sha256(bits)[..8])
}

pub fn portrait(champion: Champion) -> Text {
  title = "Champion {fingerprint(champion.design)}, born in generation {champion.generation},"
    + " flew {distance(champion.score)}"
  "{title}\n\n{feature_lines(champion.design).join("\n")}"
}

fn feature_lines(design: Design) -> List<Text> {
  Feature.all.map(feature => {
    value = design.get(feature).to_fixed(if feature.is_whole { 0 } else { 2 })
    line = "  {feature.label.pad_end(17)} {value.pad_start(7)} {feature.unit}"
    copy line.trim_end()
  })
}
