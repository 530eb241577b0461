// A person's usual week: which hours they work, on the clocks of which time zone.
import time { Date, TimeOfDay }
import zone { LocalTime, Zone }

const weekday_names = ["mon", "tue", "wed", "thu", "fri", "sat", "sun"]

// Times on the clock, counted from the midnight that begins each of `weekdays` (1 is Monday). A
// night shift's `end` is over 24 hours.
pub data Shift { weekdays: List<Int>, start: Duration, end: Duration }

pub data Schedule { zone: Frozen<Zone> = Frozen.of(Zone.new_utc()), shifts: List<Shift> = [] }

// The time from `start` up to but not including `end`.
pub data Span { start: Moment, end: Moment }

spec fn is_shift_time(since_midnight: Duration) -> Bool {
  0h <= since_midnight < 48h and since_midnight.micros() % 1000 == 0
}

// Reads a shift such as "mon-thu,sat 09:00-17:30".
pub fn parse_shift(text: Str) -> Shift? {
  // A shift isn't empty, and is over before the end of the next day.
  claim if result is some(shift) {
    shift.start < shift.end and is_shift_time(shift.start) and is_shift_time(shift.end)
  }

  [days, times] = text.words().list() else return none
  (from, to) = times.cut('-')
  start = try parse_time(from)
  end = if to == some("24:00") { 24h } else { try parse_time(try to) }
  if start == end { return none }

  var weekdays = List<Int>()
  for range in days.split(',') { weekdays.append(try parse_weekdays(range)) }
  Shift { weekdays, start, end: if end < start { end + 24h } else { end } }
}

// Its end was written earlier than its start, and both are from 1:00 to 12:59, as in "9:00-5:00".
pub fn Shift.looks_like_12_hour_clock(self) -> Bool { @start < 13h and @end >= 24h + 1h }

fn parse_time(text: Str) -> Duration? {
  (hours, some(minutes)) = text.cut(':') else return none
  if minutes.size != 2 { return none }
  clock = try TimeOfDay.of(try hours.parse_digits(10), try minutes.parse_digits(10), 0)
  Duration.from_ms(clock.ms_since_midnight())
}

// Reads one day, or a range that may wrap around the week, such as "sun-thu".
fn parse_weekdays(range: Str) -> List<Int>? {
  (from, to) = range.cut('-')
  first = try weekday_names.find_where(name => name.equals_no_case_ascii(from))
  last = try weekday_names.find_where(name => name.equals_no_case_ascii(to else from))
  List.filled_by((last - first).floor_mod(7) + 1, i => (first + i) % 7 + 1)
}

pub spec fn covers(spans: [Span], moment: Moment) -> Bool {
  any span in spans { span.start <= moment < span.end }
}

// A shift that began on this date of the person's own calendar is under way.
pub spec fn Schedule.is_on_shift(self, day: Date, now: Moment) -> Bool {
  any shift in @shifts {
    shift.weekdays.has(day.weekday()) and @moment(day, shift.start) <= now < @moment(day, shift.end)
  }
}

// Returns the shifts that begin on this date of the person's own calendar.
pub fn Schedule.shifts_on(self, day: Date) -> List<Span> {
  claim every now: Moment { covers(result, now) == @is_on_shift(day, now) }

  @shifts
    .filter(shift => shift.weekdays.has(day.weekday()))
    .map(shift => Span { start: @moment(day, shift.start), end: @moment(day, shift.end) })
}

// This isn't 24 hours long if the clocks change.
pub fn Schedule.whole_day(self, day: Date) -> Span {
  Span { start: @moment(day, 0h), end: @moment(day, 24h) }
}

// At this moment, the person's clock shows that much time since the day's midnight.
spec fn Schedule.clock_shows(self, now: Moment, day: Date, since_midnight: Duration) -> Bool {
  now.micros() + 1_000_000 * @zone.offset_at(now).seconds
    == day.start_of_day().micros() + since_midnight.micros()
}

// Returns when the person's clock first reaches or jumps past that time.
pub fn Schedule.moment(self, day: Date, since_midnight: Duration) -> Moment {
  // If the clock ever shows that time, this is the first moment when it does.
  claim if 1 <= day.year <= 9997 and is_shift_time(since_midnight) {
    every now: Moment {
      if @clock_shows(now, day, since_midnight) {
        result <= now and @clock_shows(result, day, since_midnight)
      }
    }
  }

  midnight = LocalTime { date: day, time: TimeOfDay.from_ms_since_midnight(0) }
  wall = midnight.plus(since_midnight) else panic("the calendar's last days can't be chosen")
  match @zone.to_moment(wall) {
    :unique(first) | :ambiguous(first, _) => first
    :skipped(earlier, _) => @zone.next_change(earlier) else panic("the clocks jumped")
  }
}
