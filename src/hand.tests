import ./samples { champion }

expect mean([:landed(7)]) == :landed(7)
expect mean([:landed(1), :landed(2), :landed(2)]) == :landed(1)
expect mean([:landed(-761), :landed(-776), :landed(-444)]) == :landed(-661)

test "if any throw blows up, so does the design" {
  var scores = List<Score>.filled(3, :landed(70_000))
  scores[each(0..3)] = :blew_up
  expect mean(scores) == :blew_up
}

test "the most throws of the farthest flight don't overflow" {
  farthest = Score.landed(each(-1, 1) * (flight.impossible_distance - 1))
  expect mean(List.filled(most_throws, farthest)) == farthest
}

test "a champion of perfect throws does much worse by hand" {
  expect throw_all(champion(), 1) == [:landed(74_012)]
  expect mean(throw_all(champion(), 16)) == :landed(47_347)
}
