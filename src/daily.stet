// The times in a store's routine, which are the same every day. They don't follow clock changes.

pub const day = 24 * 60 * 60

pub type TimeOfDay = Int where 0 <= it < day  // Seconds after midnight.

// They may pass midnight.
pub data Hours { opens: TimeOfDay, closes: TimeOfDay } where opens != closes

pub fn Hours.length(self) -> Int { (@closes - @opens).floor_mod(day) }

// Its times are in UTC, as the records' are.
pub data Routine { emptied: TimeOfDay? = none, open: Hours? = none }

// Reads HH:MM, from 00:00 to 23:59.
pub fn parse_time(text: Str) -> TimeOfDay? {
  (hours, some(minutes)) = text.cut(':') else return none
  3600 * try two_digits(hours, 24) + 60 * try two_digits(minutes, 60)
}

// Reads HH:MM-HH:MM.
pub fn parse_hours(text: Str) -> Hours? {
  (from, some(to)) = text.cut('-') else return none
  opens = try parse_time(from)
  closes = try parse_time(to)
  if opens != closes { Hours { opens, closes } } else { none }
}

fn two_digits(text: Str, limit: Int) -> Int? {
  if text.size != 2 { return none }
  number = Int(try text.parse_digits(10))
  if number < limit { number } else { none }
}

// The first time that it's that time of day, in the second `from` or after it.
pub fn next(time_of_day: TimeOfDay, from: Int) -> Int {
  claim from <= result < from + day and result.floor_mod(day) == time_of_day

  from + (time_of_day - from).floor_mod(day)
}
