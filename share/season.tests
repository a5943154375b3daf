import ../src/helpers { clock, day, march_weekends }

test "the days left include today and the last day, and only the weekdays that open" {
  season = march_weekends()
  expect season.open_days_from(day("2027-01-01")).size == 8
  expect season.open_days_from(day("2027-03-21")).map(date => date.day) == [21, 27, 28]
  expect season.open_days_from(day("2027-03-29")).is_empty()
  expect season.open_days_from(day("2028-01-01")).is_empty()
  expect season.visiting_minutes() == 330
}

test "an exception closes an open day, or opens a closed one, even after the season" {
  var season = march_weekends()
  season.exceptions = [
    Exception { date: day("2027-03-27"), is_open: false },
    Exception { date: day("2027-12-18"), is_open: true },
  ]

  expect season.open_days_from(day("2027-03-22")) == [day("2027-03-28"), day("2027-12-18")]
}

test "a year with no season is open on every day, including a leap day" {
  expect Season.all_year(2027).open_days_from(new_year(2027)).size == 365
  expect Season.all_year(2028).open_days_from(new_year(2028)).size == 366
}

test "a day that's listed twice among the exceptions is still one day, and the first decides it" {
  (christmas, first_day) = (day("2027-12-25"), day("2027-03-06"))
  var season = march_weekends()
  season.exceptions = [
    (christmas, true),
    (first_day, true),
    (christmas, true),
    (first_day, false),
  ].map(((date, is_open)) => Exception { date, is_open })
  expect season.open_days_from(new_year(2027)).size == 9
}
