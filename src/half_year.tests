import time { Date }

// The calendar repeats every 400 years, which takes this beyond the library's on both sides.
test "the starts are each 1 January and 1 July, and nothing between" {
  shift = each(0, 25, -25, 150) * 146_097 * 86_400_000_000
  var previous = Date { year: 0, month: 7, day: 1 }.start_of_day().micros() + shift
  for year in 1..=9999 {
    for month in [1, 7] {
      start = Date { year, month, day: 1 }.start_of_day().micros() + shift
      expect next_start(previous + 1) == start and next_start(start) == start
      previous = start
    }
  }
}
