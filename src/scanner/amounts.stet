// Tells whether the number before a unit of volume is the whole amount.
part of scanner

// Whether a number before a unit may be something other than the whole amount. `text` is the entry
// as far as the end of the number.
fn is_amount_in_doubt(
  number: Str,
  text: Str,
  written_unit: Str,
  unit: Unit,
  saw_tank_or_verb: Bool,
) -> Bool {
  text.ends_with(" no {number}")  // As in "No.2 L/B", a lifeboat.
    or (written_unit == "l" and may_be_local_time(number, text, saw_tank_or_verb))
    or ends_range_or_sum(text, unit, saw_tank_or_verb)
}

// The bare L of "1430 L" may mean local time, so it isn't taken for litres where a time is usually
// written. `text` is the entry as far as the end of the number.
fn may_be_local_time(number: Str, text: Str, saw_tank_or_verb: Bool) -> Bool {
  times.is_time_of_day(number) and (not saw_tank_or_verb or text.ends_with(" at {number}"))
}

// In "1000 - 1200 L" and "1000 + 200 L", the first number only has the look of a time. `text` is
// the entry as far as the end of the second.
fn ends_range_or_sum(text: Str, unit: Unit, saw_tank_or_verb: Bool) -> Bool {
  (before, some(second)) = text.cut_last(' ') else return false
  (start, signs) = words.cut_last_signs(before)
  (_, some(first)) = start.cut_last(' ') else return false
  amount = volumes.to_litres(first, unit) else return false
  if not times.is_time_of_day(first) { return times.looks_like_time(first) }
  if may_be_local_time(first, start, saw_tank_or_verb) { return false }
  if signs.chars.any(c => c is ',' | ';' | '.') { return false }
  signs.chars.any(c => c is '+' | '&' | '±') or amount < (volumes.to_litres(second, unit) else 0)
}
