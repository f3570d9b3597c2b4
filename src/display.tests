import ./samples { Defect, altered, glider, spoiled }

expect distance(:landed(71_050)) == "71.050 m"
expect distance(:landed(-7)) == "-0.007 m"
expect List.filled_by(250, n => n).filter(n => is_milestone(n)) == [1, 2, 5, 10, 20, 50, 100, 200]

test "the last generation gets one line, whether or not it's a milestone" {
  last = each(1..=21)
  in_passing = progress(last, :landed(5), is_over: false)
  at_the_end = progress(last, :landed(5), is_over: true)
  expect (in_passing is none) != (at_the_end is none)
}

test "the fingerprint notices the last bit of any feature" {
  feature = each(Feature.all.filter(feature => not feature.is_whole))
  nudged = glider().get(feature).nextafter((feature.low + feature.high) / 2.0)
  expect fingerprint(altered(glider(), feature, nudged)) != fingerprint(glider())
}

test "a flight that blew up isn't drawn" {
  champion = Champion { design: glider(), score: :blew_up, generation: 0 }
  flown = flight.fly(spoiled(each(Defect.all)))
  expect portrait(champion, flown, [:blew_up]).ends_with("no path to draw.")
  expect portrait(champion, flown, [:blew_up, :landed(5)])
    .contains("no path to draw.\nOver 2 throws it blew up.\nTake most care")
}

expect average([:landed(5), :landed(-3), :landed(9), :landed(4)])
  == "Over 4 throws it averaged 0.003 m, from -0.003 m to 0.009 m."

test "throws and mistakes that blew up say so" {
  expect average([:landed(5), :blew_up]) == "Over 2 throws it blew up."
  expect average([:blew_up]) == "Over 1 throw it blew up."
  expect advice(Mistake { feature: :keel_depth, value: 8.4, score: :blew_up })
    == "Take most care with the keel depth: at 8.40 mm it flies no distance (it blew up)."
}

expect time_ran_out(Recipe {
  seed: 12345678901234567891,
  generations: 1234,
  trials: 5678,
  throws: 9,
})
  == "Time ran out after 1,234 generations.\nTo breed the same champion again:\n"
    + "  aeroplane breed 12345678901234567891 -g 1234 -t 5678 -n 9"
