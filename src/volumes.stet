// Volumes as people write them. They are kept in whole litres, so that nothing is ever rounded.

pub type Litres = Int where it >= 0

// `places` is how many decimal places of the unit make whole litres.
pub table Unit | places: Size {
  litres       | 0
  cubic_metres | 3
}

// Reads a number such as 1200, 1,200 or 12.5 in the given unit. Returns none for any other form,
// for a number that has more decimal places than whole litres need, and for one that is too large.
pub fn to_litres(number: Str, unit: Unit) -> Litres? {
  (whole, after_point) = number.cut('.')
  fraction = after_point else ""
  if not is_well_grouped(whole) or fraction.size > unit.places { return none }
  if after_point is some("") { return none }
  if whole.size > 1 and whole.starts_with("0") { return none }  // 0800 L is a local time.

  digits = whole.replace(",", "") + fraction.pad_end(unit.places, '0')
  try digits.parse_digits(10)
}

// A comma may only separate thousands. In 12,5 it is more likely a decimal comma.
fn is_well_grouped(whole: Str) -> Bool {
  (first, rest) = whole.cut(',')
  groups = rest else return not first.is_empty()
  1 <= first.size <= 3 and groups.split(',').all(g => g.size == 3)
}

// Writes a number of litres with commas between the thousands.
pub fn grouped(litres: i128) -> Text {
  if Int.of(litres) is some(small) { return small.with_commas() }
  "{grouped(litres / 1000)},{Int((litres % 1000).abs()).zero_pad(3)}"
}
