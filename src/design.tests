test "a flow is never negative or rounded" {
  expect json.try_decode<Flow>("12.25") == 12.25
  expect json.try_decode<Flow>(each("-1", "0.001", "1000000.01", "1e400")) is none
}
