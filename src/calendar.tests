import time

fn at(text: Str) -> Moment { time.parse(text) else panic("not a time") }

fn evening_after(now: Str, anchor: Str = "2027-03-01T20:00:00Z") -> Moment {
  Calendar { day_count: 20, day_seconds: 86_400, anchor: at(anchor) }.next_deadline(at(now))
}

test "deadlines keep their time of day, however late the last one was settled" {
  now = each("2027-03-01T20:00:00Z", "2027-03-01T20:00:07Z", "2027-03-02T08:00:00Z")
  expect evening_after(now) == at("2027-03-02T20:00:00Z")
}

test "a deadline that's less than half a day away is skipped" {
  expect evening_after("2027-03-02T08:00:01Z") == at("2027-03-03T20:00:00Z")
  expect evening_after("2027-03-09T19:59:00Z") == at("2027-03-10T20:00:00Z")
}

test "the anchor may be far in the past or the future" {
  anchor = each("0001-01-01T20:00:00Z", "9999-12-31T20:00:00Z")
  expect evening_after("2027-03-01T07:00:00Z", anchor) == at("2027-03-01T20:00:00Z")
}
