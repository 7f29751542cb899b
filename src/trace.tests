import ./samples { reading }

test "only the readings at which the speed changes are kept" {
  readings = [reading(0, 5), reading(10, 5.1), reading(30, 5.3), reading(40, 5.3), reading(90, 5.3)]
  expect Trace.new(readings).corners == [reading(0, 5), reading(30, 5.3), reading(90, 5.3)]
}

test "a repeated reading is harmless" {
  expect Trace.new([reading(0, 5), reading(0, 5)]).corners == [reading(0, 5)]
}

test "readings that no car could record are refused" {
  expect Trace.new([]) fails :no_readings
  expect Trace.new([reading(9, 5), reading(8, 6)]) fails :time_goes_back(1)
  expect Trace.new([reading(0, 5), reading(1, 6), reading(2, 5.9)]) fails :odometer_goes_back(2)
  expect Trace.new([reading(0, 5), reading(0, 6)]) fails :odometer_jumps(1)
}
