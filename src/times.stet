// Tells which numbers are times. Numbers and words are in the plain form.

// A loose test, which 08:30, 0830 and 0830-0900 pass, and so do 2027-01-07 and 5000.
pub fn looks_like_time(number: Str) -> Bool {
  number.has(':') or (number.size >= 4 and number.bytes[..4].all(byte => byte.is_digit()))
}

// Four digits, from 0000 to 2400.
pub fn is_time_of_day(number: Str) -> Bool {
  number.size == 4 and number.parse_digits(10) is some(time) and time <= 2400 and time % 100 <= 59
}

// Such as 0830, 8:30, 08:30:15 or 0830-0900. Only the word after it tells 8.30 from a decimal.
pub fn is_clock_time(number: Str, next: Str) -> Bool {
  written: Text = if next is "hrs" | "lt" { number.replace(".", ":") } else { number }
  written.split_in(ascii_set("-/~")).all(time => match time.split(':').list() {
    [whole] => is_time_of_day(whole)
    [hours, minutes] => is_time_of_day(hours.pad_start(2, '0') + minutes) and minutes.size == 2
    [hours, minutes, seconds] =>
      is_clock_time("{hours}:{minutes}", "") and is_time_of_day("00{seconds}")
    else => false
  })
}

// Such as 3, 3.15 or 3:15, if the next word is "a.m." or "p.m.".
pub fn is_twelve_hour_time(number: Str, next: Str) -> Bool {
  if next is not ("am" | "pm") { return false }
  time = number.replace(".", ":")
  (hours, minutes) = time.cut(':')
  hours.parse_digits(10) is some(1..=12) and (minutes is none or is_clock_time(time, ""))
}
