// Works out the limits on each word of a date, a time or a zone. Words are filled from the left, so
// a year and a month look ahead, to leave the later fields a way to change, or to stay if they have
// to.

import time
import ./blocklist { Blocklist }
import ./limits { Limit, Values, common_year }
import ./spans { Span }
import ./stamps { Kind, Stamp }
import ./survey { Survey }

table Field   | offset: Int | size: Int {
  year        | 0           | 4
  month       | 5           | 2
  day         | 8           | 2
  hour        | 0           | 2
  minute      | 3           | 2
  second      | 6           | 2
  zone_hour   | 1           | 2
  zone_minute | 4           | 2
  joined_zone | 1           | 4
}

table fields_of(kind: Kind) -> [Field] {
  :date        => [:year, :month, :day]
  :long_time   => [:hour, :minute, :second]
  :short_time  => [:hour, :minute]
  :long_zone   => [:zone_hour, :zone_minute]
  :joined_zone => [:joined_zone]
  :short_zone  => [:zone_hour]
}

// Filler leaves out the last hour that a zone can have, since no real zone is past 14:00.
const last_new_zone_hour = stamps.last_zone_hour - 1

// A stamp that's being filled. `written` is how it stands, with its filler so far.
type Filling {
  survey: read Survey,
  blocklist: read Blocklist,
  fixed_digits: read Set<Int>,
  stamp: Stamp,
  written: List<u8>,
}

// Returns the limits that the word may keep to, the best first, or none if it's outside any
// stamp. `shown` has the filler at least as far as the word. In a page, the `fixed_digits` stay.
pub fn choices(
  survey: Survey,
  word: Span,
  shown: [u8],
  blocklist: Blocklist,
  fixed_digits: Set<Int> = Set(),
) -> List<Limit>? {
  claim result is none or spans.covers(stamps.spans_of(survey.stamps), word.start)

  filling = try filling_around(word, survey, shown, blocklist, fixed_digits)
  field = filling.field_at(word.start)
  filling.choices(field, word).map(values => filling.limit(field, word, values))
}

// Returns the limits on each number that's in a stamp, from all of the places where it
// appears. Filler that keeps to them can be repeated in each of those.
pub fn repeat_limits(
  survey: Survey,
  blocklist: Blocklist,
  fixed_digits: Set<Int>,
) -> Map<Text, Set<Limit>> {
  var by_number = Map<Text, Set<Limit>>()
  if survey.stamps.is_empty() { return by_number }

  text = survey.text
  for word in survey.words {
    filling = filling_around(word, survey, text, blocklist, fixed_digits) else continue
    field = filling.field_at(word.start)
    values = filling.safest(field, word) else continue
    edit all = by_number.get_or_insert(text[word.start..word.end], Set())
    all.add(filling.limit(field, word, values))
  }

  for word in survey.words {
    edit all = by_number.get(text[word.start..word.end]) else continue
    if survey.stamp_at(word.start) is none { all.add(Limit { values: :unlimited }) }
  }

  by_number
}

fn filling_around(
  word: Span,
  survey: Survey,
  shown: [u8],
  blocklist: Blocklist,
  fixed_digits: Set<Int>,
) -> Filling? {
  stamp = try survey.stamp_at(word.start)
  Span { start, end } = stamp.span
  written = concat([shown[start..word.start], survey.text.bytes[word.start..end]])
  Filling { survey, blocklist, fixed_digits, stamp, written }
}

// Returns values that suit the field whatever the earlier ones become. A field that can't change
// has none, so that it doesn't keep its number's other repeats from matching.
fn Filling.safest(self, field: Field, word: Span) -> Values? {
  strictest_first: List<Values> = match field {
    :year | :joined_zone => return @choices(field, word)[0]
    :month => [@next_day(), @value(:day), 28].map(day => Values.months_with(max(day, 28)))
    :day => [:days_up_to(max(@next_day(), 28))]
    :hour | :minute | :second | :zone_hour | :zone_minute => @choices(field, word)
  }

  for values in strictest_first {
    for value in 0..60 {
      if values.has(value) and @can_become(field, value) { return values }
    }
  }

  none
}

fn Filling.choices(self, field: Field, word: Span) -> List<Values> {
  match field {
    :year => @year_choices()
    :month => [@months_having(@next_day()), @months_having(@value(:day))]
    :day => [:days_up_to(time.days_in_month(@value(:year), @value(:month)))]
    :hour => [:up_to(23)]
    :minute | :second | :zone_minute => [:up_to(59)]
    :zone_hour => [:up_to(last_new_zone_hour)]
    :joined_zone if @can_change_hours(word) => [:zones_up_to(last_new_zone_hour)]
    :joined_zone => [:zones_up_to(stamps.last_zone_hour)]
  }
}

// If it can't, the minutes still change beside hours that stay at 14.
fn Filling.can_change_hours(self, word: Span) -> Bool {
  start = @span(:zone_hour).start
  [start, start + 1].any(at => word.start <= at < word.end and not @fixed_digits.has(at))
}

const months_by_length = [1, 3, 5, 7, 8, 10, 12, 4, 6, 9, 11, 2]
const all_days: List<Int> = List.filled_by(31, i => i + 1)

fn Filling.year_choices(self) -> List<Values> {
  month = months_by_length.first_where(other => @can_become(:month, other)) else @value(:month)
  if @next_day() <= time.days_in_month(common_year, month) { return [:years] }

  // A leap year may let one more field change. February 29 has to have one if neither can.
  if month == 2 and @value(:month) == 2 and @value(:day) == 29 { return [:leap_years] }
  [:leap_years, :years]
}

fn Filling.months_having(self, day: Int) -> Values {
  :months_with(if day <= time.days_in_month(@value(:year), 2) { 28 } else { day })
}

// Returns the lowest number that the day can become, or else the day itself.
fn Filling.next_day(self) -> Int {
  all_days.first_where(other => @can_become(:day, other)) else @value(:day)
}

// Says whether filler could give a field of two digits this value. It has at most one word.
fn Filling.can_become(self, field: Field, value: Int) -> Bool {
  Survey { text, words, .. } = @survey
  Span { start, end } = @span(field)
  index = words.partition_point(word => word.start < start)
  word = words.get(index) else return false
  if word.start >= end { return false }

  digits = value.zero_pad(field.size)
  for at in start..end {
    is_open = word.start <= at < word.end and not @fixed_digits.has(at)
    if not is_open and digits[at - start] != text[at] { return false }
  }

  filler = digits[word.start - start..word.end - start]
  @blocklist.allows(
    text[word.start..word.end],
    filler,
    @survey.neighbors(index, text[..word.start]),
  )
}

fn Filling.field_at(self, at: Int) -> Field {
  fields_of(@stamp.kind).first_where(field => at < @span(field).end)
    else panic("a stamp ends with a field")
}

fn Filling.span(self, field: Field) -> Span {
  start = @stamp.span.start + field.offset
  Span { start, end: start + field.size }
}

fn Filling.value(self, field: Field) -> Int { @number_in(@span(field)) }

fn Filling.number_in(self, span: Span) -> Int {
  start = @stamp.span.start
  @written[span.start - start..span.end - start].parse_digits(10) else panic("a field is digits")
}

fn Filling.limit(self, field: Field, word: Span, values: Values) -> Limit {
  scale = 10.pow(@span(field).end - word.end)
  Limit { values, rest: @value(field) - scale * @number_in(word), scale }
}
