// Fills large logs with valid dates, where a search for each date would never finish.
import filler { Options }
import time
import ../alphabets

const lines = 50_000

fn log() -> Text {
  first = time.Date.of(2000, 1, 1) else panic("that's a date")
  List
    .filled_by(lines, n => {
      date = first.plus_days(n % 10_000) else panic("that's within thirty years")
      "{date}T{(n % 24).zero_pad(2)}:{(n % 60).zero_pad(2)}:{(n % 59).zero_pad(2)}.123Z order shipped\n"
    })
    .join("")
}

fn numbers(first: Int, last: Int, digits: Int) -> List<Text> {
  List.filled_by(last - first + 1, i => (first + i).zero_pad(digits))
}

fn check(name: Str, text: Str, options: Options, kept: [Str] = [], left_per_line: Int = 0) {
  protected = filler.spans_of(text, kept)
  start = Clock.monotonic()
  filled = filler.fill_partly(text, 7, [alphabets.latin], protected, options)
  middle = Clock.monotonic()
  page = filler.fill_html_partly(text, 7, [alphabets.latin], protected, options)
  times = "{middle - start} as text, and {Clock.monotonic() - middle} as a page"
  Console.print("{name}: {text.size.with_commas()} bytes in {times}")

  if page.text != filled.text { panic("{name}: the page's filler differs") }
  if filled.leftovers.size != left_per_line * lines {
    panic("{name}: {filled.leftovers.size} leftovers")
  }

  for line in filled.text.lines() {
    if time.Date.parse(line[..10]) is none { panic("{name}: {line} has no date") }
  }
}

fn main() {
  text = log()
  valid = Options { valid_dates: true }
  matching = Options { ..valid, match_repeats: true }
  check("a log", text, valid)
  check("a log with matching repeats", text, matching)

  all = numbers(0, 99, 2) + numbers(1, 9999, 4)
  check("every field blocked", text, Options { ..valid, blocked: all }, left_per_line: 14)
  check(
    "the same with matching repeats",
    text,
    Options { ..matching, blocked: all },
    left_per_line: 14,
  )

  most = numbers(3, 99, 2) + numbers(0, 9998, 4)
  check("all but a few numbers blocked", text, Options { ..valid, blocked: most })

  zoned = text.replace("Z", "+0100")
  check("a log with offsets", zoned, valid)
  check("offsets with matching repeats", zoned, matching)
  check("every offset blocked", zoned, Options { ..valid, blocked: numbers(0, 1359, 4) }, [], 4)
  check("most offsets blocked", zoned, Options { ..valid, blocked: numbers(0, 1259, 4) })

  leap_days = "2024-02-29\n".repeat(lines)
  leap_years = List.filled_by(2500, n => (n * 4).zero_pad(4))
  check(
    "every leap year blocked",
    leap_days,
    Options { ..valid, blocked: leap_years },
    ["-02-29"],
    4,
  )
}
