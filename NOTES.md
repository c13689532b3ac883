# Notes

## Open questions
- **Is "Deballasted FPT 20 m3, APT 18 m3 received" a transfer whose ends don't balance?** It isn't
  read as one. Nothing marks APT as the other end, so the two tanks are a series, and both are
  discharged to the sea. Rule 15 is kept for the ends that an operation's words give.
- **Should a listed verb's last "fm", "ex", "out of" or "in" be obeyed too?** It isn't, since the
  ticket names only "to", "into" and "from". So with `filled ex, fill` listed, "50 m3 filled ex APT"
  puts the water into Aft Peak, with nothing quoted. Listing just `filled` avoids that.

## What must always hold
1. When two aliases start at the same place, the longer one is taken.
2. A transfer between tanks takes out of one exactly the litres that it puts into the other, so the
   water on board changes only by what came from the sea or went to it.
3. A tank's level is never below zero or above its capacity unless the entry that caused it is
   reported.
4. Every transfer names the log line that it came from.
5. No entry about ballast goes missing: it becomes transfers or soundings, or it is listed with its
   text. An ignored word never hides an entry that has a listed tank, or a pump or valve verb.
6. An entry that is unclear, or whose quantities disagree, moves no water.
7. An operation whose quantity shares a phrase with "total", "final", "initial", "content",
   "contents", "on board", "onboard", "aboard", "target" or "so far" moves no water, and its entry
   is quoted. The exception is a word that the officer lists as a verb or an alias.
8. Writing LT as L.T., L.T or L/T, or ROB as R.O.B. or R.O.B, never changes what becomes of an
   entry.
9. A quantity whose phrase has no listed tank or verb moves water only if it comes after a phrase
   that has one, with just the words that README.md allows from there to the end of its own phrase.
   Otherwise its entry is quoted. The quantities of a series are the exception.
10. The sea is never assumed in an entry where "ashore", "shore", "barge", "slop" or "slops" stands
    as "total" would count, unless the officer lists the word as a verb or an alias.
11. A sounding never moves water or changes a level. It names its line, and is marked OFF exactly
    when it's beyond the tolerance.
12. A series counts for all of its tanks, each with its own quantity, or for none.
13. An entry that is passed over moves no water, and never makes the exit code 1.
14. An entry with no ignored word is read exactly as if the verb list had none.
15. If an entry gives quantities for both ends of a transfer, they add up to the same litres, or it
    moves no water.
16. A name that a side would turn into another tank's is never booked or sounded in an entry with a
    stray word for port or starboard.
17. A "to", "into" or "from" is obeyed, even as the last word of a listed verb.

## Other rules
The built-in words that these rules speak of are listed in src/scanner.stet, src/bare_phrases.stet
and src/series_parts.stet.

- An entry is about ballast if it has a listed tank, a pump or valve verb, or a volume and no
  ignored word. So a bunkering entry without such a word, or a sounding whose verb isn't listed, is
  unresolved, since it can't be told from a misspelled operation.
- A tank or a verb inside an ignored phrase, as in "pumped out bilges", isn't read. If the entry is
  about ballast all the same, it's unresolved.
- Opening levels come from the tank list, and a tank without a figure there starts empty.
- A transfer that overfills or overdraws a tank is booked in full, and its entry is reported.
- Tonnes aren't converted. An operation that gives a weight is unresolved, even if it gives a volume
  too.
- Halves are never paired. "Discharged FPT 50 m3, filled APT 48 m3" is one transfer to the sea and
  one from it, whether on one line or two.
- Entries count in the order of their lines. Their times and dates aren't used.
- Every entry that leaves a tank out of range is reported, even if the tank already was.
- Aliases and verbs match whole words only. Every kind of dash, bracket and quote is read as the
  keyboard's is.
- A phrase that would have two meanings, such as an alias of two tanks or a tank called "sea", stops
  the run. So do an unknown column in the tank list, an opening level above capacity, and a log that
  is given twice.
- In a quantity, a point is a decimal point and a comma separates thousands. A decimal comma, a
  range, a sum, a sign, a leading zero, a part of a litre or more than 2^63 - 1 litres leaves the
  entry unresolved. So does another number, other than a time, with only signs or "and" between it
  and the quantity, as in "1 200 L" or "20 + 30 m3".
- A number such as 1000 just before a quantity is a time if it stands before the entry's first tank
  or verb, after "at", or before a comma or a stop. Elsewhere it's a time unless the two may be a
  sum or a rising range, as in "Ballasted FPT 1000 - 1200 L".
- A rate, such as 200 m3/h, isn't a quantity. "LT" is local time and not litres.
- A rate per second is a unit and then "/" or "per" with "s", "sec" or "second", or "a second". It
  counts as one even if no number stands before the unit.
- "L.T.", "L.T" and "L/T" are "LT" in the lists too, and "R.O.B." is "ROB". Their last point never
  ends a sentence, but a comma or a second point after it does. "3 p.m." is never tank 3P.
- A number after "No." is a quantity that can't be read, even if a unit follows ("No.2 L/B").
- A transfer between tanks may give a quantity for each tank, and the two have to be equal. Each
  stands in a phrase with its tank, and in a single phrase the tanks and quantities take turns. Any
  other operation with two quantities is unresolved, unless they are those of a series. A series
  may stand for one of the two tanks, and its sum then counts as that tank's quantity.
- A series takes in every tank that is joined to it, and is no series if it names one twice. An
  operation can have only one series, and the two forms can't be mixed.
- Quotes, "#", "_" and a point with no space after it are ignored inside a series, as they are
  everywhere.
- Where a series has a pump verb after it and another before, the second operation begins at the
  semicolon, if just one stands between the tanks. If there is none, the whole series goes with the
  later verb, but only if it begins a phrase and the earlier operation already has its quantity.
  Otherwise the entry is unresolved.
- An entry that can be booked without reading a series in it is booked that way, as "Ballasted FPT
  50 m3, APT 20 m3 deballasted" is.
- Beside a loose quantity, "from sea", "to sea" and "overboard" are allowed in each spelling that
  the program knows, but "the", "tank", "and", "then", "max" and a date aren't.
- Beside a loose quantity, a time of day is one such as 0830, 8:30, 08:30:15, 0830-0900, 8.30 hrs or
  3 p.m.
- A "from" or "to" has to be followed by a listed tank, the sea or a time, apart from a few phrases
  such as "to correct". So "Ballasted FPT to 50 m3", which gives a level, is unresolved.
- A tank with no "from" or "to" before it counts only in the same phrase as the verb, or as in
  "FPT to APT". Phrases end at a comma, a semicolon, a full stop, "and" or "then". A tank after
  "via" is ignored.
- An entry is unresolved if a source or destination is given only in a remark, as in "Deballasted
  FPT 5 m3, crew working in APT". A remark is a phrase with no pump verb and no quantity, unless it
  begins with "from", "to" or as "FPT to APT" does, or is just "in APT" or "overboard". A phrase
  with a valve verb is a remark if, and only if, the operation has a pump verb. A remark that names
  the sea doesn't outweigh "ashore".
- Once an operation has a verb and a quantity, the next phrase with a pump verb begins another. If
  any operation in an entry is unresolved, none of them counts.
- Before it has a quantity, such a phrase parts it into two halves. If both name tanks, and not just
  the same ones, the first half is an operation with no quantity. A tank counts here even after
  "via" or in a remark.
- The reason about a quantity in a remark is given only where no other applies, apart from the one
  about "ashore", which comes last of all.
- A word such as "not", "will", "must", "may be" or "cancelled" leaves an entry unresolved. So does
  one such as "started", "total", "on board", "upto" or "each", if it stands alone or in a phrase
  with a tank, a quantity or a pump verb. A word that the officer lists as a verb or an alias loses
  this effect, as do "may be" and "can be" if either of their words is in a listed phrase. The
  "each" of a series doesn't have it, and in a sounding only the first kind of word does.
- Such a word reaches a quantity across the point of a built-in abbreviation, such as "qty.",
  "vol.", "max." or "approx.". For every other purpose, that point is a full stop, as those of
  "ltrs." and "tk." always are. A word such as "ashore" has the same reach.
- "On board" and "so far" give way to a listed phrase that overlaps them, such as "took on" or
  "Board Side". A listed "on" or "so" by itself doesn't hide them, as the longer phrase is taken.
- An entry is unresolved if a tank's name may be part of another: beside a side or a number ("No.3
  DB Stbd", "port side No.3 DB"), joined to an unknown word ("FPT and No.9"), or before a word that
  starts as a longer alias goes on ("No.3 DB Prot"). So it is if the next word of a longer alias
  follows, with signs, "No." or words such as "tank" and "on the" put in or left out ("No.3 DB on
  the port side").
- The words for port and starboard are P, PS, port, portside, S, SB, SS, stb, stbd and starboard.
  One is stray even inside a listed verb, but the end of "master's" isn't one. Signs may stand
  between a name and the side that makes it another tank's, as in a listed "No.3 DB, Port".
- A sounding that gives a weight is unresolved. One above the tank's capacity is taken as written.
- In a sounding that names a tank, an "empty" or "nil" outside the series is a quantity too, so
  "Sounded FPT 400 m3, bilges nil" is unresolved.
- A sounding's depth is a number and then "m" or "cm". It may come in parts, as in "4 m 20 cm".
- A line that isn't UTF-8, or that holds a NUL or a lone CR, is listed as unresolved.
- Quoted entries are trimmed, with tabs shown as spaces and other control characters as U+FFFD.
