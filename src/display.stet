// The words that the command prints. None of them depend on the number of workers or the time
// taken, unless time runs out, so two friends can compare their whole output.
import codec
import sha256
import ./design { Design, Feature }
import ./evolution { Champion }
import ./flight { Flight, Score }
import ./hand { Mistake }
import ./pedigree { Pedigree }
import ./pictures
import ./ranking
import ./recipe { Recipe }

type Metres = Decimal(3)

pub fn distance(score: Score) -> Text {
  match score {
    :landed(millimetres) => "{Metres.units(millimetres)} m"
    :blew_up => "no distance (it blew up)"
  }
}

pub fn heading(recipe: Recipe) -> Text {
  generations = recipe.generations.with_noun("generation", "generations")
  throws = if recipe.throws > 1 { ", {recipe.throws} throws each" } else { "" }
  "Seed {recipe.seed}: {generations} of {recipe.trials.with_noun("trial", "trials")}{throws}"
}

// Progress is shown at generations 1, 2, 5, 10, 20, 50 and so on, since it's quickest at first.
fn is_milestone(generation: Size) -> Bool {
  var leading = generation
  while leading >= 10 and leading % 10 == 0 { leading /= 10 }
  leading is 1 | 2 | 5
}

// Returns this generation's line, if one is due. The ancestor and the milestones get theirs as they
// pass. Any generation may turn out to be the last, so that gets its line once the search is over,
// unless it has had one.
pub fn progress(generation: Size, best: Score, is_over: Bool) -> Text? {
  is_shown_in_passing = generation == 0 or is_milestone(generation)
  is_due = if is_over { not is_shown_in_passing } else { is_shown_in_passing }
  if not is_due { return none }
  label = if generation == 0 { "ancestor" } else { "generation {generation}" }
  "  {label.pad_end(17)} {distance(best).pad_start(9)}"
}

// The recipe has the generations that were finished.
pub fn time_ran_out(bred: Recipe) -> Text {
  "Time ran out after {bred.generations.with_noun("generation", "generations")}.\n"
    + "To breed the same champion again:\n  {command(bred)}"
}

// This is `fly`'s verdict on a champion that flew its recorded score.
pub fn score_matches(saved: Recipe) -> Text {
  "That matches its recorded score.\n"
    + "Only the score was checked. To check the seed, breed it again:\n  {command(saved)}"
}

// This is its verdict on one whose throws came to something else.
pub fn score_differs(scores: [Score], recorded: Score) -> Text {
  verb = if scores.size > 1 { "averaged" } else { "flew" }
  "it {verb} {distance(hand.mean(scores))}, but its record says {distance(recorded)}"
}

// This is for pasting, so its numbers have no commas.
pub fn command(recipe: Recipe) -> Text {
  Recipe { seed, generations, trials, throws } = recipe
  "aeroplane breed {seed} -g {generations} -t {trials} -n {throws}"
}

// Returns a short hash of every bit of a design, since the table of features is rounded.
pub fn fingerprint(design: Design) -> Text {
  var bits = List<u8>()
  for value in design.values { bits.put_be64(value.bits()) }
  codec.hex(sha256.sha256(bits)[..8])
}

// Shows a champion with the flight of throw 0, and the scores of all its throws if it has several.
// Those are what's printed, and not its recorded score.
pub fn portrait(champion: Champion, flown: Flight, scores: [Score]) -> Text {
  name = "Champion {fingerprint(champion.design)}, born in generation {champion.generation}"
  var lines: List<Text> = [name, ""]
  plan = pictures.plan(champion.design)
  for i, feature in Feature.all {
    line = "{feature_line(champion.design, feature).pad_end(36)}{plan[i]}"
    lines.push(line.trim_end())
  }

  lines.push("")
  lines.append(flight_lines(flown))
  if has_summary(scores.size) { lines.push(summary(champion.design, scores, is_first: true)) }
  lines.join("\n")
}

// Shows how a champion does in another number of throws, below its portrait.
pub fn other_throws(pedigree: Pedigree, scores: [Score]) -> Text {
  summary(pedigree.champion.design, scores, is_first: not has_summary(pedigree.recipe.throws))
}

// A portrait of a single throw has said all that there is to say about it.
fn has_summary(throws: Size) -> Bool { throws > 1 }

// Sums up a design's throws. The advice is the same for any number of them, so only the first
// summary has it.
fn summary(design: Design, scores: [Score], is_first: Bool) -> Text {
  if not is_first { return average(scores) }
  "{average(scores)}\n{advice(hand.worst(hand.mistakes(design)))}"
}

fn average(scores: [Score]) -> Text {
  over = "Over {scores.size.with_noun("throw", "throws")}"
  mean = hand.mean(scores)
  if mean is :blew_up { return "{over} it blew up." }
  var ranked = copy scores
  ranked.sort_with(ranking.beats)
  (shortest, longest) = (ranked[ranked.size - 1], ranked[0])
  "{over} it averaged {distance(mean)}, from {distance(shortest)} to {distance(longest)}."
}

fn advice(worst: Mistake) -> Text {
  Mistake { feature, value, score } = worst
  "Take most care with the {feature.label}:"
    + " at {value.to_fixed(2)} {feature.unit} it flies {distance(score)}."
}

fn feature_line(design: Design, feature: Feature) -> Text {
  value = design.get(feature).to_fixed(if feature.is_whole { 0 } else { 2 })
  "  {feature.label.pad_end(17)} {value.pad_start(7)} {feature.unit}"
}

fn flight_lines(flown: Flight) -> List<Text> {
  if flown.score is :blew_up { return ["Its flight blew up, so there's no path to draw."] }
  seconds = F64(flown.path.size - 1) * flight.step_seconds
  var peak = 0.0
  for point in flown.path { peak = max(peak, point.height) }
  summary = "It flew {distance(flown.score)} in {seconds.to_fixed(1)} s,"
    + " and reached a height of {peak.to_fixed(1)} m."
  pictures.chart(flown.path) + ["", summary]
}
