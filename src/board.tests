test "shares are even" {
  expect deal(10, 4).map(share => share.size) == [4, 2, 2, 2]
  expect deal(512, 3).map(share => share.size) == [176, 176, 160]
}
