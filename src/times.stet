// Reads and writes times and lengths of time. A report writes times the way that its log did.
import time
import ./daily { TimeOfDay }
import ./stock { Seconds, Time }

// A log's times are either all wall-clock times or all have an offset from UTC, in minutes.
pub type Zone = wall_clock | offset(time.Offset)

// Reads a time such as 2027-01-09 10:30 or 2027-01-09T10:30:15+09:00, and drops any fraction of a
// second.
pub fn parse(text: Str) -> (Time, Zone)? {
  after_date = try text.slice(date_size, text.size)
  zone_start = date_size + (after_date.find_in(zone_marks) else after_date.size)
  local = text[..zone_start]
  zone = text[zone_start..]
  seconds = if local.size == "2027-01-09 10:30".size { ":00" } else { "" }
  rfc_3339 = "{local}{seconds}{if zone.is_empty() { "Z" } else { zone }}"
  (stamp, offset) = time.Timestamp.parse_zoned(rfc_3339) catch _ { return none }
  (stamp.to_parts().0, if zone.is_empty() { :wall_clock } else { :offset(offset) })
}

const zone_marks = ascii_set("Zz+-")
const date_size = "2027-01-09".size

pub fn Zone.minutes_east(self) -> Int {
  if self is :offset(minutes) { minutes } else { 0 }
}

pub fn Zone.to_utc(self, local: TimeOfDay) -> TimeOfDay {
  (local - 60 * @minutes_east()).floor_mod(daily.day)
}

pub fn Zone.format(self, at: Time) -> Text {
  stamp = time.Timestamp.of(Moment.from_seconds(at))
  match self {
    :wall_clock => stamp.format_with_offset(0).trim_suffix("Z")
    :offset(minutes) => stamp.format_with_offset(minutes)
  }
}

// Writes an offset such as +09:00 or -03:30.
pub fn format_offset(minutes: time.Offset) -> Text {
  sign = if minutes < 0 { "-" } else { "+" }
  "{sign}{(minutes.abs() / 60).zero_pad(2)}:{(minutes.abs() % 60).zero_pad(2)}"
}

// Returns none unless the duration is a whole number of seconds, and not negative.
pub fn whole_seconds(duration: Duration) -> Seconds? {
  if Duration.from_seconds(duration.seconds()) != duration { return none }
  Seconds.of(duration.seconds())
}

// Writes a length of time such as 2h or 1h5m30s.
pub fn format_length(seconds: Seconds) -> Text {
  if seconds == 0 { return "0s" }
  var text = ""
  for (number, unit) in [(seconds / 3600, "h"), (seconds / 60 % 60, "m"), (seconds % 60, "s")] {
    if number > 0 { text.add("{number}{unit}") }
  }

  text
}
