test "a count stays exact past 64 bits" {
  var count = Count(3).times(1_000_000_000_000).times(1_000_000_000_000)
  count.add(Count(1))
  expect count.total().decimal() == "3000000000000000000000001"
  expect count.is_more_than(Int.max_value())
}

test "a count is compared as a whole, however it came about" {
  var count = Count(1)
  count.add(each(Count(6), Count(2).times(3)))
  expect count.is_more_than(6) and not count.is_more_than(7)
}
