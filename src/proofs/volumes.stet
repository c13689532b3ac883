// Lemmas for reading a number exactly.
part of volumes

proof fn replace_drops_commas(whole: [u8]) {
  decreases whole.size
  claim whole.replace(",", "") == without_commas(whole)

  if whole.find_bytes(",") is some(at) {
    replace_drops_commas(whole[at + 1..])
    prove whole == whole[..at] + [','] + whole[at + 1..]
  }
}

proof fn digits_scale(whole: [u8], fraction: [u8], unit: Unit) {
  require fraction.size <= unit.places
  claim value_of_digits(whole + fraction + repeated_byte('0', unit.places - fraction.size), 10)
    == if unit is :litres {
      value_of_digits(whole, 10)
    } else {
      1000 * value_of_digits(whole, 10) + thousandths(fraction)
    }
}

proof fn groups_of_three(groups: [u8]) {
  decreases groups.size
  claim groups.parts(',').all(group => group.size == 3)
    == (groups.size % 4 == 3 and has_every_fourth_comma(groups))

  if groups.find(',') is some(at) { groups_of_three(groups[at + 1..]) }
}
