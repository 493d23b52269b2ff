test "every time of day reads back" {
  for minute in 0..minutes_per_day {
    expect ClockTime.read("{ClockTime { minute }}") == ClockTime { minute }
  }
}

expect ClockTime.read("09:05") == ClockTime { minute: 545 }
expect ClockTime.read(each("9:05", "24:00", "09:60", "09:05:30", "")) is none

test "the date changes at midnight in Japan" {
  midnight = time.parse("2027-03-01T15:00:00Z") else panic("that's a time")
  date = today(midnight)
  expect "{date}" == "2027-03-02" and "{today(midnight - 1ms)}" == "2027-03-01"
  expect minute_on(date, midnight - 1ms) == -1
  expect minute_on(date, midnight + 59s) == 0
  expect minute_on(date, midnight + 25h) == 1500
}
