import ./evolution { Replica }
import ./flight { Score }
import ./samples { altered, glider }

fn saved_glider() -> Text {
  champion = Champion { design: glider(), score: :landed(70_000), generation: 2 }
  Pedigree { recipe: Recipe { seed: 1, generations: 3, trials: 4, throws: 1 }, champion }.to_json()
}

test "a champion reads back to the last bit" (recipe: Recipe, trial: u16, score: Score) {
  design = Replica.new(recipe.seed, throws: 1).trial_design(trial)
  original = Pedigree {
    recipe,
    champion: Champion { design, score, generation: recipe.generations },
  }

  reread = Pedigree.from_json(original.to_json())
  expect reread == original
  expect reread.champion.design.values.map(x => x.bits()) == design.values.map(x => x.bits())
}

test "a zero keeps its sign, and the smallest float isn't lost" {
  design = altered(glider(), :clip_mass, each(-0.0, F64.from_bits(1)))
  champion = Champion { design, score: :blew_up, generation: 0 }
  saved = Pedigree {
    recipe: Recipe { seed: 1, generations: 1, trials: 1, throws: 1 },
    champion,
  }.to_json()

  expect Pedigree.from_json(saved).champion.design.get(:clip_mass).bits()
    == design.get(:clip_mass).bits()
}

test "a design that can't be folded is refused" {
  dihedral = `"dihedral": 20.8,`
  expect Pedigree.from_json(saved_glider().replace(dihedral, "")) fails BadDesign.missing(:dihedral)
  expect Pedigree.from_json(
    saved_glider().replace(dihedral, `"dihedral": 40.1,`)
  ) fails BadDesign.unfoldable(:dihedral)
  expect Pedigree.from_json(
    saved_glider().replace(dihedral, `"dihedral": "NaN",`)
  ) fails BadDesign.unfoldable(:dihedral)
  expect Pedigree.from_json(
    saved_glider().replace(`"nose_folds": 2`, `"nose_folds": 2.5`)
  ) fails BadDesign.unfoldable(:nose_folds)
  expect Pedigree.from_json(
    saved_glider().replace(dihedral, `"engine": 1,`)
  ) fails BadDesign.unknown_feature("engine")
}

test "a damaged file is refused, or holds a foldable design" (position: u16, new_byte: u8?) {
  var text = saved_glider().into_bytes()
  index = Int(position) % text.size
  if new_byte is some(byte) { text[index] = byte } else { text.truncate(index) }
  pedigree = Pedigree.from_json(text) catch _ { return }
  for feature in Feature.all { expect feature.allows(pedigree.champion.design.get(feature)) }
}

test "nothing is made up for a member that's missing" {
  lines = saved_glider().lines().map(line => Text(line))
  name = each(lines.filter_map(line => line.split('"').get(1).map(part => Text(part))))
  expect Pedigree.from_json(saved_glider().replace("\"{name}\"", "\"other\"")) fails _
}

fn glider_with_throws(throws: Str) -> Text {
  saved_glider().replace(`"trials": 4,`, "\"trials\": 4,\n  \"throws\": {throws},")
}

test "throws are only written if there are several, and are 1 if they're missing" {
  expect not saved_glider().contains("throws")
  expect Pedigree.from_json(saved_glider()).recipe.throws == 1
  expect Pedigree.from_json(glider_with_throws("1")).to_json() == saved_glider()

  throws = each(2, 256)
  pedigree = Pedigree.from_json(glider_with_throws("{throws}"))
  expect pedigree.recipe.throws == throws
  expect pedigree.to_json() == glider_with_throws("{throws}")
}

test "throws that are out of range are refused" {
  throws = each("0", "257", "-1", "4294967297", "2.5", "null", `"16"`)
  expect Pedigree.from_json(glider_with_throws(throws)) fails json.Error { path: "throws", .. }
}
