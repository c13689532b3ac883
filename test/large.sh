#!/bin/sh
# Runs the built program, $PROGRAM, on far more than any voyage: many tanks, many entries, and
# entries of some megabytes, which would never finish if the work grew faster than the text.
set -eu

# Prints a tank list of 500 centre tanks, which are full, and 500 empty ones beside them.
double_bottoms() {
  awk 'BEGIN {
    print "name,capacity_litres,opening_litres,aliases"
    for (n = 1; n <= 500; n++) {
      print "No." n " DB,1000,1000,"
      print "No." n " DB Port,1000,0," n "P"
    }
  }'
}

# Prints a verb list that has two pump verbs, and a line for each argument.
verbs_with() { printf '%s\n' 'pumped' 'ballasted, fill' "$@"; }

# Prints a verb list that has a sounding verb and many ignored words too.
many_verbs_with() {
  verbs_with 'sounded, sounding' 'FW, ignore' 'pumped bilges, ignore' "$@"
  awk 'BEGIN { for (n = 1; n <= 1000; n++) print "fuel grade " n ", ignore" }'
}

# Runs NAME.log with NAME.csv and NAME.txt into NAME.out, and expects findings and this last line.
check() {
  code=0
  "$PROGRAM" --tanks "$1.csv" --verbs "$1.txt" "$1.log" > "$1.out" || code=$?
  [ "$code" = 1 ] || { echo "$1: expected exit code 1, but got $code"; exit 1; }
  summary=$(tail -n 1 "$1.out")
  [ "$summary" = "$2" ] || { echo "$1: expected '$2', but got '$summary'"; exit 1; }
}

# Many plain entries, and very long ones with numbers, times, remarks and doubtful words.
double_bottoms > deck.csv
verbs_with > deck.txt
awk 'BEGIN {
  for (i = 0; i < 50000; i++) {
    n = i % 500 + 1
    print "0800 Pumped 1 m3 from No." n " DB to No." n " DB Port"
    print "0900 Wind NW 5, sea moderate, visibility good"
    print "1000 Pumped 1,000 L from " n "P to no " n " db"
    print "1100 Sounded " n "P"
  }
  for (i = 0; i < 100000; i++) printf "ballasted 1P 0 L; "
  print ""
  for (i = 0; i < 100000; i++) printf "pumped 1P 0 L to sea "
  print ""
  for (i = 0; i < 1000000; i++) printf "1,"
  print "1 L"
  for (i = 0; i < 100000; i++) printf "at 1430L on board 1430 L.T. "
  print ""
  printf "ballasted 1P, final "
  for (i = 0; i < 100000; i++) printf "qty. "
  print "5 m3"
  printf "ballasted No.1 DB "
  for (i = 0; i < 100000; i++) printf "~ tank "
  for (i = 0; i < 100000; i++) printf "1000 + + "
  for (i = 0; i < 100000; i++) printf "| "
  print "5 m3"
  printf "ballasted 1P 0 L"
  for (i = 0; i < 100000; i++) printf ", crew in 1P"
  print ""
  printf "ballasted 1P"
  for (i = 0; i < 100000; i++) printf ", qty. at 3 p.m. by gravity"
  for (i = 0; i < 100000; i++) printf " 0800-0900"
  print " 0 L"
  for (i = 0; i < 100000; i++) printf "pumped 1P 0 L to sea by barge; "
  print "ballasted 1P 0 L"
  for (i = 0; i < 100000; i++) printf "R.O.B. may be max. "
  print "ballasted 1P 0 L"
}' > deck.log
check deck '200,010 entries read: 200,002 transfers, 50,007 unresolved, 0 levels out of range.'
grep -qx '  On board at the end  *500,000 L' deck.out

# Series of a thousand tanks, with very long gaps and remarks, and many soundings.
double_bottoms > series.csv
verbs_with 'sounded, sounding' > series.txt
awk 'function all_tanks(after,  n) {
  for (n = 1; n <= 500; n++) printf "No.%d DB%s, %dP%s; ", n, after, n, after
}
BEGIN {
  for (i = 0; i < 50000; i++) {
    n = i % 500 + 1
    print "0800 Sounded No." n " DB 1.2 m (1 m3), " n "P empty"
    print "0900 Ballasted No." n " DB and " n "P, 0 L each"
  }
  printf "ballasted "
  all_tanks("")
  printf "0 L each"
  for (i = 0; i < 10000; i++) printf " slowly"
  print ""
  printf "ballasted 1P 0 L"
  for (i = 0; i < 500000; i++) printf " ="
  print " 2P 0 L"
  for (i = 0; i < 50000; i++) printf "ballasted 1P and 2P, 0 L each; "
  print ""
  for (i = 0; i < 50000; i++) printf "ballasted 1P 0 L, 2P 0 L; 3P 0 L pumped to sea. "
  print ""
  printf "ballasted "
  for (i = 0; i < 200000; i++) printf "1P 0 L, "
  print ""
  printf "sounded "
  for (i = 0; i < 200000; i++) printf "1P, "
  print "0 L each"
  printf "sounded 1P "
  for (i = 0; i < 200000; i++) printf "4 m sounded "
  print "nil"
  printf "sounded "
  all_tanks(" nil")
  print ""
}' > series.log
check series '100,008 entries read: 351,002 transfers, 2 unresolved, 0 levels out of range, 101,001 soundings, 500 off.'

# Many ignored words, in many entries and in very long ones.
double_bottoms > liquids.csv
many_verbs_with > liquids.txt
awk 'BEGIN {
  for (i = 0; i < 100000; i++) {
    print "0800 Received 60 m3 fuel grade " (i % 1000 + 1)
    print "0900 Ballasted 1P 0 L, FW hose connected"
  }
  for (i = 0; i < 200000; i++) printf "FW, 12 m3; pumped bilges "
  print ""
  for (i = 0; i < 100000; i++) printf "ballasted 1P 0 L FW; "
  print ""
  for (i = 0; i < 200000; i++) printf "pumped bilges 2 m3 "
  print "1P"
}' > liquids.log
check liquids '200,003 entries read: 200,000 transfers, 1 unresolved, 0 levels out of range, 0 soundings, 0 off.'

# Very long entries with series that balance, stray sides, halves, rates and verbs that end in "to".
{ double_bottoms; echo 'Deep Tank,1000,500,D.T.'; } > wordings.csv
many_verbs_with 'discharged to, discharge' > wordings.txt
awk 'BEGIN {
  printf "pumped 500 L from D.T., received in "
  for (n = 1; n <= 500; n++) printf "%dP 1 L, ", n
  print ""
  for (i = 0; i < 100000; i++) printf "ballasted No.1 DB 0 L at 5 L/s; "
  print "in port"
  for (i = 0; i < 100000; i++) printf "ballasted 1P. "
  print "ballasted 1P 0 L"
  for (i = 0; i < 100000; i++) printf "ballasted %dP. ", i % 500 + 1
  print "ballasted 1P 0 L"
  for (i = 0; i < 50000; i++) printf "ballasted 1P 0 L / D.T. 0 L; "
  print ""
  printf "ballasted 1P "
  for (i = 0; i < 200000; i++) printf "5 L/s "
  for (i = 0; i < 200000; i++) printf "slowly "
  print "0 L"
  for (i = 0; i < 100000; i++) printf "1P discharged to sea 0 L; "
  print ""
}' > wordings.log
check wordings '7 entries read: 200,501 transfers, 3 unresolved, 0 levels out of range, 0 soundings, 0 off.'
