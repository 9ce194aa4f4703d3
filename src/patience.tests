import error

test "only a 503 that had no effect is tried again, and not for ever" {
  (failure, expected_tries) = each(
    (error.new(503), max_tries),
    (error.new(503).as_partly_done(), 1),
    (error.new(507), 1),
    (error.conflict(), 1),
  )
  var tries = 0
  expect with_retries<Int>(() => {
    tries += 1
    fail failure
  }) fails error.Error { .. }

  expect tries == expected_tries
}
