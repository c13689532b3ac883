# Notes

## What must always hold
README.md's limits say where these rules stop.

1. When two aliases start at the same place, the longer one is taken.
2. A transfer between tanks takes out of one exactly the litres that it puts into the other, so the
   water on board changes only by what came from the sea or went to it.
3. A tank's level is never below zero or above its capacity unless the entry that caused it is
   reported.
4. Every transfer and every sounding names the log line that it came from.
5. No entry about ballast goes missing: it becomes transfers or soundings, or it is listed with its
   text. An ignored word never hides an entry that has a listed tank, or a pump or valve verb. An
   entry that is passed over moves no water, and never makes the exit code 1.
6. An entry moves no water if it's unclear, or if its quantities disagree, as when those at the two
   ends of a transfer don't add up to the same litres.
7. A series counts for all of its tanks, each with its own quantity, or for none.
8. A "to", "into" or "from" is obeyed, even as the last word of a listed verb.
9. An operation whose quantity shares a phrase with "total", "final", "initial", "content",
   "contents", "on board", "onboard", "aboard", "target" or "so far" moves no water, and its entry
   is quoted. The sea is never assumed in an entry where "ashore", "shore", "barge", "slop" or
   "slops" stands as "total" would count. The exception to both is a word that the officer lists as
   a verb or an alias.
10. A quantity whose phrase has no listed tank or verb moves water only if it comes after a phrase
    that has one, with just the words that README.md allows from there to the end of its own phrase.
    Otherwise its entry is quoted. The quantities of a series are the exception.
11. A name that a side would turn into another tank's is never booked or sounded in an entry with a
    stray word for port or starboard.
12. Writing LT as L.T., L.T or L/T, or ROB as R.O.B. or R.O.B, never changes what becomes of an
    entry, whether in the log or in the lists.
13. A sounding never moves water or changes a level. It's marked OFF exactly when it's beyond the
    tolerance.

## Other rules
The built-in words that these rules speak of are listed in src/scanner/built_in_words.stet.

### The lists, the logs and the report
- A wording that would have two meanings, such as an alias of two tanks or a tank called "sea",
  stops the run. So do an unknown column in the tank list and an opening level above capacity.
- Aliases and verbs match whole words only. Every kind of dash, bracket and quote is read as the
  keyboard's is.
- A line that isn't UTF-8, or that holds a NUL or a lone CR, is listed as unresolved.
- An entry is about ballast if it has a listed tank, a pump or valve verb, or a volume and no
  ignored word. So a bunkering entry without such a word, or a sounding whose verb isn't listed, is
  unresolved, since it can't be told from a misspelled operation.
- Every entry that leaves a tank out of range is reported, even if the tank already was.
- The reason about a quantity in a remark is given only where no other applies, apart from the one
  about "ashore", which comes last of all.
- Quoted entries are trimmed, with tabs shown as spaces and other control characters as U+FFFD.

### Quantities and times
- In a quantity, a point is a decimal point and a comma separates thousands. A decimal comma, a
  range, a sum, a sign, a leading zero, a part of a litre or more than 2^63 - 1 litres leaves the
  entry unresolved. So does another number, other than a time, with only signs or "and" between it
  and the quantity, as in "1 200 L" or "20 + 30 m3".
- An operation or a sounding that gives a weight is unresolved, even if it gives a volume too.
- A number after "No." is a quantity that can't be read, even if a unit follows ("No.2 L/B").
- A number such as 1000 just before a quantity is a time if it stands before the entry's first tank
  or verb, after "at", or before a comma or a stop. Elsewhere it's a time unless the two may be a
  sum or a rising range, as in "Ballasted FPT 1000 - 1200 L".
- A rate per second is a unit and then "/" or "per" with "s", "sec" or "second", or "a second". It
  counts as one even if no number stands before the unit.
- The last point of "L.T." or "R.O.B." never ends a sentence, but a comma or a second point after it
  does. "3 p.m." is never tank 3P.
- Beside a loose quantity, "from sea", "to sea" and "overboard" are allowed in each spelling that
  the program knows, but "the", "tank", "and", "then", "max" and a date aren't. A time of day there
  is one such as 0830, 8:30, 08:30:15, 0830-0900, 8.30 hrs or 3 p.m.

### Operations
- Once an operation has a verb and a quantity, the next phrase with a pump verb begins another. If
  any operation in an entry is unresolved, none of them counts.
- Before it has a quantity, such a phrase parts it into two halves. If both name tanks, and not just
  the same ones, the first half is an operation with no quantity. A tank counts here even after
  "via" or in a remark.
- A discharge and a fill are never paired. "Discharged FPT 50 m3, filled APT 48 m3" is one transfer
  to the sea and one from it, whether on one line or two.
- A transfer between tanks may give a quantity for each tank. Each stands in a phrase with its tank,
  and in a single phrase the tanks and quantities take turns. Any other operation with two
  quantities is unresolved, unless they are those of a series. A series may stand for one of the two
  tanks, and its sum then counts as that tank's quantity.
- A "from" or "to" has to be followed by a listed tank, the sea or a time, apart from a few wordings
  such as "to correct". So "Ballasted FPT to 50 m3", which gives a level, is unresolved.
- A tank with no "from" or "to" before it counts only in the same phrase as the verb, or as in
  "FPT to APT". A tank after "via" is ignored.
- An entry is unresolved if a source or destination is given only in a remark, as in "Deballasted
  FPT 5 m3, crew working in APT". A remark is a phrase with no pump verb and no quantity, unless it
  begins with "from", "to" or as "FPT to APT" does, or is just "in APT" or "overboard". A phrase
  with a valve verb is a remark if, and only if, the operation has a pump verb. A remark that names
  the sea doesn't outweigh "ashore".

### Series and soundings
- Quotes, "#", "_" and a point with no space after it are ignored inside a series, as they are
  everywhere.
- Where a series has a pump verb after it and another before, the second operation begins at the
  semicolon, if just one stands between the tanks. If there is none, the whole series goes with the
  later verb, but only if it begins a phrase and the earlier operation already has its quantity.
  Otherwise the entry is unresolved.
- A sounding verb that begins with "No." and a number is read as an unknown word beside a pump or
  valve verb, and not as "total" is.
- A sounding above the tank's capacity is taken as written.
- In a sounding that names a tank, an "empty" or "nil" outside the series is a quantity too, so
  "Sounded FPT 400 m3, bilges nil" is unresolved.
- A sounding's depth is a number and then "m" or "cm". It may come in parts, as in "4 m 20 cm".

### Words that raise a doubt
- A word such as "not", "will", "must", "may be" or "cancelled" leaves an entry unresolved. So does
  one such as "started", "total", "on board", "upto" or "each", if it stands alone or in a phrase
  with a tank, a quantity or a pump verb. A word that the officer lists as a verb or an alias loses
  this effect, as do "may be" and "can be" if either of their words is in a listed wording. The
  "each" of a series doesn't have it, and in a sounding only the first kind of word does.
- Such a word reaches a quantity across the point of a built-in abbreviation, such as "qty.",
  "vol.", "max." or "approx.". For every other purpose, that point is a full stop, as those of
  "ltrs." and "tk." always are. A word such as "ashore" has the same reach.
- "On board" and "so far" give way to a listed wording that overlaps them, such as "took on" or
  "Board Side". A listed "on" or "so" by itself doesn't hide them, as the longer wording is taken.
- An entry is unresolved if a tank's name may be part of another: beside a side or a number ("No.3
  DB Stbd", "port side No.3 DB"), joined to an unknown word ("FPT and No.9"), or before a word that
  starts as a longer alias goes on ("No.3 DB Prot"). So it is if the next word of a longer alias
  follows, with signs, "No." or words such as "tank" and "on the" put in or left out ("No.3 DB on
  the port side").
- The words for port and starboard are P, PS, port, portside, S, SB, SS, stb, stbd and starboard.
  One is stray even inside a listed verb, but the end of "master's" isn't one. Signs may stand
  between a name and the side that makes it another tank's, as in a listed "No.3 DB, Port".
