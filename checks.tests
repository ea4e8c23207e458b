test "a refusal says what to change" {
  expect "{PoolError.bad_quality(3)}" == "item 3 needs a finite quality of 0 or more"
  expect "{PoolError.bad_feature(3)}" == "item 3 has a feature that isn't finite"
  expect "{PoolError.wrong_feature_count(3)}".ends_with("same number of features as item 0")
  expect "{PoolError.no_such_item(3)}" == "there's no item 3"
  expect "{PoolError.required_and_banned(3)}" == "item 3 is both required and banned"
  expect "{PoolError.required_too_alike(3)}".starts_with("item 3's features add no direction")
  expect "{SizeError.too_small(2)}" == "the size has to be at least 2"
  expect "{NumbersError.too_few_numbers(8)}" == "a draw needs 8 random numbers"
  expect "{NumbersError.bad_number(1)}" == "random number 1 has to be at least 0 and less than 1"
}
