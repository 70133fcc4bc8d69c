// When a campaign's deadlines fall.

pub type DayCount = Int where 1 <= it <= 100
pub type DaySeconds = Int where 1 <= it <= 604_800  // A week.

// Deadlines are a whole number of days before or after `anchor`, so they keep their time of day.
pub data Calendar { day_count: DayCount, day_seconds: DaySeconds, anchor: Moment }

// The first deadline that leaves at least half a day to send orders. After an outage this skips
// the deadlines that were missed, so that a run of days isn't played with no orders.
pub fn Calendar.next_deadline(self, now: Moment) -> Moment {
  day_ms = @day_seconds * 1000
  earliest = now.ms() + day_ms / 2
  Moment.from_ms(earliest + (@anchor.ms() - earliest).floor_mod(day_ms))
}
