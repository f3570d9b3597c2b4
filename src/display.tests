import ./samples { Defect, altered, glider, spoiled }

expect distance(:landed(71_050)) == "71.050 m"
expect distance(:landed(-7)) == "-0.007 m"
expect List.filled_by(250, n => n).filter(n => is_milestone(n)) == [1, 2, 5, 10, 20, 50, 100, 200]

test "the fingerprint notices the last bit of any feature" {
  feature = each(Feature.all.filter(feature => not feature.is_whole))
  nudged = glider().get(feature).nextafter((feature.low + feature.high) / 2.0)
  expect fingerprint(altered(glider(), feature, nudged)) != fingerprint(glider())
}

test "a flight that blew up isn't drawn" {
  champion = Champion { design: glider(), score: :blew_up, generation: 0 }
  expect portrait(champion, flight.fly(spoiled(each(Defect.all)))).ends_with("no path to draw.")
}
