import time

const second_day = time.Date { year: 1970, month: 1, day: 2 }

expect parse(second_day, "06:30") == 1440 + 390
expect parse(second_day, "6:30") == 1440 + 390

test "a time is hours and minutes, within the day" {
  expect parse(second_day, each("", "6", ":30", "6:3", "24:00", "06:60", "06:30:10", "-1:00"))
    is none
}

expect text(-1) == "1969-12-31 23:59"
expect span_text(60, 125) == "1970-01-01 01:00 to 02:05"
expect span_text(60, 1440) == "1970-01-01 01:00 to 1970-01-02 00:00"
