import ./samples { at, march, six_am, window }

test "a time reads back as it was printed" (clock: ClockTime) {
  expect ClockTime.read("{clock}") == clock
}

test "hours past 24 are the next morning" { expect at(4, "25:30") == at(5, "1:30:00") }

test "what isn't a time is refused" {
  text = each("", "20", "20:", "20:5", "20:60", "48:00", "-1:00", "8:00pm", "1:00:60", "1:00:00:00")
  expect ClockTime.read(text) is none
}

test "the small hours belong to the day before" {
  expect day_of(at(5, each("00:00", "05:59:59")), six_am) == march(4).day_number()
  expect day_of(at(5, "06:00"), six_am) == march(5).day_number()
  expect day_of(at(5, "05:00"), 5 * hour) == march(5).day_number()
}

test "a late window runs past midnight, however its end is written" {
  late = window(3, 4, "23:00", each("02:00", "26:00"))
  expect [at(3, "23:00"), at(4, "00:30"), at(5, "01:59:59")].all(t => late.has(t, six_am))
  outside = [at(3, "01:00"), at(3, "22:59:59"), at(4, "12:00"), at(5, "02:00"), at(5, "23:00")]
  expect not outside.any(t => late.has(t, six_am))
  expect late.airtime() == 6 * hour
}

test "an overnight window opens on the next calendar date" {
  expect window(3, 3, "01:00", "06:00").first_opens(six_am) == at(4, "01:00")
}

test "a window can be the whole broadcast day" {
  expect window(3, 3, "06:00", each("06:00", "30:00")).airtime() == whole_day
}

test "a window can't be empty, or cross the start of a day" {
  expect window(4, 3, "20:00", "21:00") fails :days_reversed
  expect window(3, 3, "20:00", each("20:00", "19:00", "45:00")) fails :hours_reversed
  expect window(3, 3, "05:00", "09:00") fails :hours_reversed
  expect window(3, 3, "31:00", "32:00") fails :hours_reversed
}
