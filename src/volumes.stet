// Volumes as people write them. They are kept in whole litres, so that nothing is ever rounded.
part proofs/volumes

pub type Litres = Int where it >= 0

// `places` is how many decimal places of the unit make whole litres.
pub table Unit | places: Size {
  litres       | 0
  cubic_metres | 3
}

// Reads a number such as 1200, 1,200 or 12.5 in the given unit. Returns none for any other form,
// for a number that has more decimal places than whole litres need, and for one that is too large.
pub fn to_litres(number: Str, unit: Unit) -> Litres? {
  claim (result is not none)
    == (is_well_formed(number, unit) and exact_litres(number, unit) <= Int.max_value())
  claim if result is some(litres) { litres == exact_litres(number, unit) }

  (whole, after_point) = number.cut('.')
  fraction = after_point else ""
  if not is_well_grouped(whole) or fraction.size > unit.places { return none }
  if after_point is some("") { return none }
  if whole.size > 1 and whole.starts_with("0") { return none }  // 0800 L is a local time.

  digits = whole.replace(",", "") + fraction.pad_end(unit.places, '0')
  proof replace_drops_commas(whole.bytes)
  proof digits_scale(without_commas(whole.bytes), fraction.bytes, unit)
  prove if fraction.bytes.all(c => c.is_digit()) {
    digits
      == without_commas(whole.bytes)
        + fraction.bytes
        + repeated_byte('0', unit.places - fraction.size)
  }

  try digits.parse_digits(10)
}

// A whole number, and then for cubic metres perhaps a point and one to three digits.
spec fn is_well_formed(number: [u8], unit: Unit) -> Bool {
  (whole, after_point) = number.cut('.')
  is_whole_number(whole)
    and if after_point is some(fraction) {
      unit is :cubic_metres and 1 <= fraction.size <= 3 and fraction.all(c => c.is_digit())
    } else {
      true
    }
}

// Digits with no leading zero, and either no comma or one before every three.
spec fn is_whole_number(whole: [u8]) -> Bool {
  has_commas_in_place(whole)
    and (whole.size == 1 or whole[0] != '0')
    and every c in whole { c == ',' or c.is_digit() }
}

spec fn has_commas_in_place(whole: [u8]) -> Bool {
  whole.size > 0 and whole[0] != ',' and (not whole.has(',') or has_every_fourth_comma(whole))
}

spec fn has_every_fourth_comma(text: [u8]) -> Bool {
  every at, c in text { (c == ',') == ((text.size - at) % 4 == 0) }
}

spec fn exact_litres(number: [u8], unit: Unit) -> Int {
  (whole, after_point) = number.cut('.')
  units = value_of_digits(without_commas(whole), 10)
  if unit is :litres { units } else { 1000 * units + thousandths(after_point else []) }
}

spec fn thousandths(fraction: [u8]) -> Int {
  value_of_digits(fraction, 10)
    * if fraction.size == 1 { 100 } else if fraction.size == 2 { 10 } else { 1 }
}

spec fn without_commas(whole: [u8]) -> [u8] { whole.filter(c => c != ',') }

// A comma may only separate thousands. In 12,5 it is more likely a decimal comma.
fn is_well_grouped(whole: Str) -> Bool {
  claim result == has_commas_in_place(whole)

  (first, rest) = whole.cut(',')
  groups = rest else return not first.is_empty()
  proof groups_of_three(groups.bytes)
  1 <= first.size <= 3 and groups.split(',').all(g => g.size == 3)
}

// Writes a number of litres with commas between the thousands.
pub fn grouped(litres: i128) -> Text {
  if Int.of(litres) is some(small) { return small.with_commas() }
  "{grouped(litres / 1000)},{Int((litres % 1000).abs()).zero_pad(3)}"
}
