// When a match that's set on March 1 is due, with holidays on these days of March.
import ./helpers/dates { march, monday_to_friday }

fn due(holidays: [(Int, Int)]) -> Int {
  spans = holidays.map(((first, last)) => Span { first: march(first), last: march(last) })
  due_date(march(1), 7, all_week, spans).day
}

test "only the holiday's days that fall within the wait are added to it" {
  expect due([]) == 8 and due([(1, 1)]) == 8 and due([(9, 20)]) == 8
  expect due([(1, 2)]) == 9 and due([(3, 5)]) == 11 and due([(8, 20)]) == 21
}

test "holidays may overlap, come in any order, or be reached only because of another" {
  expect due([(4, 7), (3, 5), (4, 7)]) == 13
  expect due([(10, 12), (3, 4)]) == 13
}

test "a holiday may end on the calendar's last day" {
  end = Date.of(9999, 12, 31) else panic("that's a date")
  expect due_date(march(1), 7, all_week, [Span { first: end, last: end }]) == march(8)
}

test "closed weekdays don't count, and a day off on one adds nothing more" {
  expect due_date(march(1), 5, monday_to_friday, []) == march(8)
  expect due_date(march(each(5, 6, 7)), 2, monday_to_friday, []) == march(9)
  expect due_date(march(1), 5, monday_to_friday, [Span { first: march(6), last: march(8) }])
    == march(9)
  expect "{due_date(march(1), 90, [:monday], [])}" == "2028-11-20"
}

test "each date has its own weekday" (day: Date) {
  expect Int(weekday_on(day.day_number())) + 1 == day.weekday()
}
