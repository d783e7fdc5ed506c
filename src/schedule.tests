import time { Date }
import ./calendar { Weekday }

// Days of January 2027, in which the 1st is a Friday.
fn january(day: Int) -> Int {
  (Date.of(2027, 1, day) else panic("not a date")).day_number()
}

fn span(first: Int, last: Int) -> Span { Span { first: january(first), last: january(last) } }

// Hours count from the start of the day, so 30 is 6am on the next.
fn shift(day: Int, start: Int, end: Int) -> Interval {
  Interval { start: (january(day) * 24 + start) * 60, end: (january(day) * 24 + end) * 60 }
}

fn weekly(weekday: Weekday, start: Int, end: Int) -> Slot {
  Slot {
    days: [Pattern { rhythm: :weekly([weekday]) }],
    hours: Hours { start: start * 60, end: end * 60 },
  }
}

fn offering(slots: [Slot]) -> Volunteer {
  Volunteer { name: "Ana", phrases: slots.map(offered => Phrase { offered }) }
}

test "a weekly shift comes once a week" {
  expect offering([weekly(:monday, 9, 13)]).unjoined_shifts(span(1, 17))
    == [shift(4, 9, 13), shift(11, 9, 13)]
}

test "an overnight shift is listed whole in a span that has either of its days" {
  day = each(8, 9)
  expect offering([weekly(:friday, 22, 30)]).unjoined_shifts(span(day, day)) == [shift(8, 22, 30)]
}

test "a shift that ends as the span begins isn't in it" {
  expect offering([weekly(:friday, 22, 24)]).unjoined_shifts(span(9, 14)).is_empty()
}

test "until they're joined, overlapping shifts are separate and in order, and none is repeated" {
  volunteer = offering([weekly(:monday, 12, 15), weekly(:monday, 9, 13), weekly(:monday, 12, 15)])
  expect volunteer.unjoined_shifts(span(4, 4)) == [shift(4, 9, 13), shift(4, 12, 15)]
}

test "the days that can be asked for run from the year 1 to the year 9998" {
  expect AskedDay.of(-719_163) is none and AskedDay.of(2_932_532) is none
  expect "{Date.from_day_number(-719_162)}" == "0001-01-01"
  expect "{Date.from_day_number(2_932_531)}" == "9998-12-31"
}
