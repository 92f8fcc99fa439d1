fn written(text: Str) -> Text {
  find(text).map(stamp => text[stamp.span.start..stamp.span.end]).join(" ")
}

test written {
  "Due 2024-02-29 at 23:59:59."       => "2024-02-29 23:59:59"
  "0001-01-01 9999-12-31 00:00"       => "0001-01-01 9999-12-31 00:00"
  "v2000-02-29é10:30am"               => "2000-02-29 10:30"
  "2023-02-29 1900-02-29 0000-01-01"  => ""
  "2024-00-10 2024-13-10 2024-04-31"  => ""
  "2024-01-00 2024-1-10 29/02/2024"   => ""
  "24:00 9:30 10:60 10:3 +1:30 10.30" => ""
  ""                                  => ""
}

test "a digit of any script beside one rules it out, and its own are ASCII" {
  expect written("12024-01-01 2024-01-011 110:30 10:301") == ""
  expect written("٣2024-01-01 10:30٣ １0:30 10:3０") == ""
  expect written("²10:30½") == "10:30"
}

test "they're read from the left, the longest first, and don't overlap" {
  expect written("10:30:75 10:30:591 25:10:30") == "10:30 10:30 10:30"
  expect written("10:20:30:11:12") == "10:20:30 11:12"
  expect written("2024-02-10:30 2023-13-10:30") == "2024-02-10 10:30"
  expect written("10:30:2024-02-10") == "10:30 2024-02-10"
}

test "a zone follows a timestamp, directly or after one space" {
  (rest, zone) = each(
    ("+05", "+05"),
    (":59 -0530", "-0530"),
    (".5-14:59", "-14:59"),
    (":59,123 +00:00.", "+00:00"),
    ("+05:75", "+05"),
    ("+05:301", "+05"),
    ("+05:30:75", "+05:30"),
    ("+01h+02", "+01"),
  )

  expect written("2024-02-29{each("T", " ")}10:30{rest}").words().list()[2..] == [zone]
}

test "nothing else is a zone" {
  rest = each(
    "+5",
    "+053",
    "+05300",
    "+15",
    "+0560",
    "+05٣",
    "  +05",
    "Z+05",
    ".+05",
    "+ 05",
    "−05",
    "+",
  )
  expect written("2024-02-29T10:30{rest}") == "2024-02-29 10:30"
  expect written("10:30+05 2024-02-29+05 2024-02-29  10:30+05")
    == "10:30 2024-02-29 2024-02-29 10:30"
  expect written("2024-02-29T10:30+15:30") == "2024-02-29 10:30 15:30"
}

test "a date or a time with seconds comes before a zone, and before a fraction" {
  (between, stamp) =
    each(("-", "11:45:20"), (" -", "1200-01-01"), (",", "2024-03-01"), (",", "11:45"))
  expect written("2024-02-29 10:30{between}{stamp}") == "2024-02-29 10:30 {stamp}"
}

test "each stamp has its kind, and the time of a timestamp says where that ends" {
  found = find("2024-02-29T10:30:59.5+05:30 2024-02-29 10:30-0530 10:30 2024-02-29T10:30+05")
  expect found.map(stamp => stamp.kind.name).join(" ")
    == "date long_time long_zone date short_time joined_zone short_time date short_time short_zone"
  expect found.filter_map(stamp => stamp.timestamp_end) == [21, 44, 72]
}

test "four hundred years have 146,097 days, and a day has 86,400 seconds" {
  var days = 0, seconds = 0
  for year in 1801..=2200 {
    for month in 0..=13 {
      for day in 0..=32 {
        days += find("{year}-{month.zero_pad(2)}-{day.zero_pad(2)}").size
      }
    }
  }

  for hour in 0..=24 {
    for minute in 0..=60 {
      for second in 0..=60 {
        if is_time([hour, minute, second].map(n => n.zero_pad(2)).join(":")) { seconds += 1 }
      }
    }
  }

  expect days == 146_097 and seconds == 86_400
}
