import ./entries { reading_of, with_each_place_marked }
import ./logged_operations { Logged, Tail }
import ./readings { interpret }
import ./ship { ship_scanner }

// Each sounding as its tank's position in the list, with its litres.
fn soundings_in(entry: Str) -> Text {
  found = read(ship_scanner().scan(entry)) else return "unresolved"
  found.map(sounding => "{sounding.tank}:{sounding.litres}").join(" ")
}

test soundings_in {
  "Gauged FPT 5 L"                             => "0:5"
  "0800 APT gauged 5 m3. Pilot on board"       => "1:5000"
  "APT gauged 5 L, FPT gauged 6 L"             => "1:5 0:6"
  "3P & FPT gauged, 5 L each"                  => "3:5 0:5"
  "Each tank: FPT = 5 L / APT = 6 L, gauged"   => "0:5 1:6"
  "Final levels gauged: FPT 5 L remaining"     => "0:5"
  "Gauged FPT and APT, empty each"             => "0:0 1:0"
  "Gauged FPT Empty and APT NIL"               => "0:0 1:0"
  "Gauged FPT 4 m 20 cm = 5 L, APT 1020cm/6 L" => "0:5 1:6"
  "Gauged FPT 0,1 m and APT 0.2 m, 5 L each"   => "0:5 1:5"
  "Gauged FPT 5 L (4.2 m)"                     => "0:5"
}

test "an entry that isn't one sounding for each tank is unresolved" {
  entry = each(
    "FPT and APT 5 L",
    "FPT 5 L, APT",
    "FPT 5 L, 6 L",
    "5 L in FPT",
    "FPT 5 L. APT 6 L",
    "FPT 5 L, APT and 3P 6 L each",
    "FPT less than 5 L",
    "FPT with 1 200 L",
    "FPT 1 200 L",
    "FPT 5 L (5 t)",
    "FPT 5 L?",
    "FPT 4.2 m",
    "FPT 4.2 (5 L)",
    "FPT 4.2 ft (5 L)",
    "FPT m 5 L",
    "FPT 5 L (4.2 m), APT 6 L",
    "FPT nearly empty",
    "FPT not empty",
    "FPT empty, 5 L",
    "FPT 5 L, aft peek empty",
    "FPT and forepeak 5 L each",
    "stbd No.3 DB 5 L",
    "No.3 DB stbd 5 L",
    "No.5 FPT 5 L",
    "No.9 and FPT and APT, 5 L each",
  )
  expect soundings_in("Gauged {entry}") == "unresolved"
}

test "beside a pump or valve verb, a sounding verb is read as 'total' is" (
  logged: Logged,
  tail: Tail,
) {
  scanner = ship_scanner()
  for operation in [logged.text(), "Opened FPT", "Pilot away, 1430 L pumped from FPT to APT"] {
    for gapped in with_each_place_marked("{operation}{tail.typed}") {
      expect (gapped, interpret(scanner.scan(gapped.replace("~", "gauged"))))
        == (gapped, interpret(scanner.scan(gapped.replace("~", "total"))))
    }
  }
}

test "only a sounding can have a depth, or a word for 0 L" {
  entry = each("FPT 5 L, APT nil", "FPT 5 L, APT empty", "FPT 4 m (5 L), APT 3 m (6 L)")
  expect reading_of("Ballasted {entry}") is :unresolved(_)
  expect reading_of("Gauged {entry}") is :sounded([_, _])
}
