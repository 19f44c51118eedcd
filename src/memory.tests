fn left_of_600(used: Int) -> Memory { Usage { used, limit: 600 }.left() }

test left_of_600 {
  269 => :ample
  270 => :low
  329 => :low
  330 => :exhausted
}

test "the server may start with exactly two thirds of its limit in use, and no more" {
  expect not Usage { used: 400, limit: 600 }.is_over_two_thirds()
  expect Usage { used: 401, limit: 600 }.is_over_two_thirds()
}
