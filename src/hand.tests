import ./samples { champion, glider }

expect mean([:landed(7)]) == :landed(7)
expect mean([:landed(1), :landed(2), :landed(2)]) == :landed(1)
expect mean([:landed(-761), :landed(-776), :landed(-444)]) == :landed(-661)

test "if any throw blows up, so does the design" {
  var scores = List<Score>.filled(3, :landed(70_000))
  scores[each(0..3)] = :blew_up
  expect mean(scores) == :blew_up
}

test "the most throws of the farthest flight don't overflow" {
  farthest = Score.landed(each(-1, 1) * (flight.impossible_distance - 1))
  expect mean(List.filled(most_throws, farthest)) == farthest
}

test "a champion of perfect throws does much worse by hand" {
  expect throw_all(champion(), 1) == [:landed(74_012)]
  expect mean(throw_all(champion(), 16)) == :landed(47_347)
}

test "the twenty mistakes go down and then up, in the table's order, and stay in range" {
  expect mistakes(glider()).map(mistake => mistake.value.to_fixed(1)).join(" ")
    == "10.6 12.6 93.0 95.0 24.7 26.7 29.0 30.0 18.8 22.8"
      + " 14.0 15.0 27.7 29.7 6.0 8.0 53.0 57.0 47.0 53.0"
}

fn worst_place(scores: [Score]) -> F64 {
  made = List.filled_by(scores.size, i => Mistake {
    feature: :dihedral,
    value: F64(i),
    score: scores[i],
  })

  worst(made).value
}

test "a blow-up is the worst mistake, and a tie goes to the earliest" {
  expect worst_place([:landed(3), :landed(-2), :landed(-2), :landed(1)]) == 1.0
  expect worst_place([:landed(3), :landed(-2), :blew_up, :blew_up]) == 2.0
}
