test "a collection is shrunk each time that it falls below a quarter of its peak" {
  var peak = Peak.new()
  peak.rise_to(100)
  peak.rise_to(50)
  expect not peak.should_shrink(25)
  expect peak.should_shrink(24)
  expect not peak.should_shrink(6)
  expect peak.should_shrink(5)
}
