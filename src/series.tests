import ./ship { ship_scanner }

// Each series as its tanks' positions in the list, with their litres.
fn series_in(entry: Str) -> Text {
  scanned = ship_scanner().scan(entry)
  find(scanned.series_parts)
    .map(span => {
      tokens = scanned.tokens[span.start..span.end]
      if not are_tanks_different(tokens) { return "repeated" }
      shares(tokens).map(share => "{share.tank}:{share.litres else -1}").join(" ")
    })
    .join(" | ")
}

test series_in {
  "FPT 5 L, APT 6 L"                 => "0:5 1:6"
  "3P, FPT and APT, 7 L each"        => "3:7 0:7 1:7"
  "FPT 5 L, APT 1,5 L"               => "0:5 1:-1"
  "from FPT to APT and 3P, 7 L each" => "1:7 3:7"
  "FPT, APT 5 L, 3P 6 L, No.3 DB"    => "1:5 3:6"
  "FPT 5 L, APT and 3P 7 L each"     => "0:5 | 1:7 3:7"
  "FPT 5 L. APT 6 L, 3P 7 L each"    => "0:5 | 1:6 3:7"
  "FPT and APT, 7 L"                 => "1:7"
  "FPT and APT, 7 L in each"         => "1:7"
  "FPT and APT each 7 L"             => ""
  "5 L FPT, 6 L APT"                 => "0:6"
  "FPT, APT and fore peak 7 L each"  => "repeated"
  "FPT 5 L, APT 6 L, forepeak 5 L"   => "repeated"
}
