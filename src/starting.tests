fn first_day_after(today: Str) -> Text? { "{try next_first_day(try Date.parse(today))}" }

test "a new season starts in the week of the next 1 April" {
  expect first_day_after("2027-01-09") == "2027-03-29"
  expect first_day_after("2027-04-01") == "2028-03-27"
  expect first_day_after("9999-12-31") is none
}
