// A series gives different tanks a quantity apiece, as "2P 580 m3, 2S 575 m3" and "1P and 1S, 350
// m3 each" do.
import ./lists { TankId }
import ./scanner { Scanned, SeriesPart, Token }
import ./volumes { Litres }

// A tank of a series, and its quantity, which is none if it can't be read.
pub data Share { tank: TankId, litres: Litres? }

// The series in an entry, from left to right, each as long as it can be. One tank is enough here,
// and it may be repeated.
pub fn find(parts: [SeriesPart]) -> List<[SeriesPart]> {
  var found = List<[SeriesPart]>(), at = 0
  while at < parts.size {
    var end = at + 1
    if parts[at].role is :tank {
      while is_joined(parts, end, :tank) { end += 1 }
    }

    if end - at > 1 and is_joined(parts, end, :quantity) and is_joined(parts, end + 1, :each) {
      end += 2
      found.push(parts[at..end])
    } else if parts[at].role is :tank and is_joined(parts, end, :quantity) {
      first = end - 1
      end += 1
      while is_joined(parts, end, :tank) and is_joined(parts, end + 1, :quantity) { end += 2 }
      found.push(parts[first..end])
    }

    at = end
  }

  found
}

fn is_joined(parts: [SeriesPart], at: Int, role: scanner.Role) -> Bool {
  parts.get(at) is some(next) and next.role == role and next.joint is not :parted
}

// Gives each tank of a series its quantity. Returns none if a tank is repeated.
pub fn shares(series: [Token]) -> List<Share>? {
  tanks = series.filter_map(token => if token is :tank(id) { id } else { none })
  var quantities = List<Litres?>()
  for token in series {
    if token is :volume(litres) { quantities.push(litres) }
  }

  if Set.of(tanks).size < tanks.size { return none }
  List.filled_by(tanks.size, at => {
    Share { tank: tanks[at], litres: quantities[if quantities.size == 1 { 0 } else { at }] }
  })
}
