# Reviews

Bugs 1, 2, 4, 8 and 9 have since been fixed, and so have the "Stbd. No.3 DB" of bug 10 and the first
half of bug 12. The rest stand.

## 2027-01-07, of commit 0bb1cb6
I tried about 200 handwritten entries, and the edges of capacity, tolerance and the largest
quantity. I also tried damaged lists, linked, repeated, cut and wrongly encoded logs, the report as
a log, a full disk, 1.8 million random entries, a log of a million lines, and entries of megabytes.
Nothing panicked or was slow, and I found no fault in the ledger. The bugs are all in reading an
entry.

Each entry below was a log by itself, with example/verbs.txt, and example/tanks.csv plus these rows:

    No.3 DB Stbd,150000,0,3S
    Aft Peak,900000,400000,APT
    Deep Tank,900000,400000,D.T.
    Heeling Tank,900000,400000,H.T.
    Water Ballast Tank 5,900000,400000,

### Bugs, worst first
All of these end with exit code 0, and quote nothing.

1. **A tank such as D.T. or H.T. is lost after a quantity, and so is that quantity.**
   - `Ballasted FPT 50 m3 / D.T. 60 m3` is a series, so it should put 50,000 L into Fore Peak and
     60,000 L into Deep Tank, as it does with APT for D.T. (rule 12). The program puts 60,000 L
     into Fore Peak, and nothing into Deep Tank. `Ballasted FPT 50 m3 - H.T. 60 m3` does the same.
   - `Took 60 m3 H.T.` has a listed tank and a volume, so it should be unresolved, as
     `Took 60 m3 APT` is (rule 5). It shows nowhere in the report.
2. **A side tank's water is booked to the centre tank.** These should go to No.3 DB Port or Stbd, or
   be unresolved. SPEC.md says that "No.3 DB Port" is never read as "No.3 DB", and NOTES.md leaves
   a name unresolved if it may be part of another. Each puts 100,000 L into No.3 DB.
   - `Ballasted No.3 DB WBT Port 100 m3`
   - `Ballasted No.3 DB on the starboard side 100 m3`, though it's unresolved with "stbd"
   - `Ballasted No.3 DB on portside 100 m3`
   - `Ballasted port side of No.3 DB 100 m3`
   - `Ballasted No.3 DB 100 m3 (P)`
3. **After "cu.m.", "p.m." or a tank's initials, the next sentence is read as part of the
   operation.** README.md says that a point before a space ends a phrase, and NOTES.md excepts only
   the last point of "L.T." and "R.O.B.".
   - `Deballasted FPT 50 cu.m. Crew working in APT` should be unresolved, as it is with "m3.", since
     a remark can't give the destination. It's booked as 50,000 L from Fore Peak to Aft Peak.
   - `Ballasted FPT at 3 p.m. FW consumption 12 m3` and `Ballasted D.T. FW consumption 12 m3` should
     be unresolved (rule 9). Each books 12,000 L from the sea.
4. **An operation with no readable quantity vanishes into the next one.** An earlier closing note
   knew of this, and it's still there.
   - `Deballasted FPT. Transferred 20 m3 from FPT to APT` should be unresolved, as it is with its
     sentences swapped, since the discharge has no quantity (rules 5 and 6). The transfer is booked,
     and the discharge shows nowhere.
   - `Deballasted 40 cubes from FPT; pumped 20 m3 into APT` should be unresolved too. It's booked as
     20,000 L from Fore Peak to Aft Peak, which neither half says.
5. **Some pumping rates are booked as quantities.** `Ballasted APT at 200 m3 p/hr` should be
   unresolved, as it is with "p/h", since NOTES.md says that a rate isn't a quantity. It books
   200,000 L. So do `200 m3 an hr`, `200 m3 every hour` and `200 m³·h⁻¹`.
6. **An ignored phrase that overlaps a tank's name hides the entry.**
   `Sounded fresh water ballast tank 5 100 m3` names Water Ballast Tank 5, so it should be a
   sounding or be unresolved (rule 5). It shows nowhere in the report.
7. **The start of an odd number is dropped.** `Ballasted APT １50 m3`, with a full-width 1, should
   book 150,000 L or be unresolved. `Ballasted APT=-50 m3` should be unresolved, since its quantity
   has a sign (NOTES.md). Each books 50,000 L.

### For the owner to decide
README.md or NOTES.md allows each of these, but they could put a wrong report before an inspector.
All end with exit code 0, unless a sounding is said to be OFF.

- **Should another liquid ever be booked as ballast, once its word is listed as `ignore`?** The
  ticket passes such an entry over. Beside a tank or a verb, the program disregards the word
  instead. `Filled FW tank 3P 50 m3`, `Bunkered 300 m3 while ballasting APT` and
  `Ballasted FPT, 12 m3, fresh water` are all booked from the sea. The open question in NOTES.md
  mentions only that some entries are still listed.
- **An ignored word can hide misspelled ballast.** `Sounded frepeak 400 m3, FW 120 m3` and
  `Gravitated 40 m3 into aft peek, FW hose connected` show nowhere.
- **A series takes in what was meant as a separate statement.**
  `Ballasted FPT 50 m3; APT 20 m3 emptied` fills both tanks.
  `Ballasted FPT 50 m3; 3P 20 m3 from APT` takes all 70 m3 from APT.
  `Ballasted 3P 20 m3; APT 400 m3, sounded by bosun` puts 400 m3 into APT.
- **A level is booked as an amount moved** in `Stopped ballasting APT at 450 m3`,
  `Before ballasting: APT 400 m3` and `Closed FPT overboard valve, FPT 100 m3`.
- **Something that wasn't done is booked** in `FPT needs ballasting 50 m3` and
  `Ballasted FPT 50 m3 - entry void`.
- **A remark joins the operation** after a dash, or after "L.T.".
  `Deballasted FPT 50 m3 - crew working in APT` goes to APT, and
  `Ballasted FPT at 1500 L.T. FW consumption 12 m3` books 12 m3.
- **Unknown words are passed over.** `Ballasted FPT 1000 plus 200 L` books 200 L,
  `Ballasted 5 m3 into 3P, 4S` gives it all to 3P, and `Discharged FPT 50 m3 onto truck` goes to the
  sea.
- **A time is booked as litres** in `Completed ballasting FPT 1430L`.
- **A valve entry can hold more than a valve.** `Opened FPT sea valve, gravitated 50 cubes` and
  `Closed FPT valve. Sounded FPT empty` are only listed among the valve entries.
- **`Sounded FPT: nil change`** is a sounding of 0 L, and is marked OFF.
- **A copy of a log under another name** has each of its transfers counted twice, with no warning
  unless a level goes out of range or a sounding is OFF.

## 2027-01-07, second review, of commit cfc1afe
The code is as it was above, so those bugs stand. I tried about 140 more entries: series that also
give the quantity at their other end, verbs that end in "into", "from" or "to", tanks whose aliases
begin or end with another tank's, and times typed against a tank. I also tried repeated options,
swapped files, odd CSV rows and file names, control characters in names, closed output, 5,000 logs
at once, and 40,000 tanks with 20,000 ignored words. Nothing panicked or was slow, and I found no
fault in the lists, the ledger or the report.

Each entry below was a log by itself, with example/verbs.txt, and example/tanks.csv plus these rows:

    No.3 DB Stbd,150000,0,3S; Stbd No.3 DB
    Aft Peak,900000,400000,APT
    No.3 Topside Port,150000,0,3P TST; Topside 3P
    Deep Tank,900000,400000,
    Fwd Deep Tank,900000,400000,

### Bugs, worst first
The numbers go on from those above. All end with exit code 0 and quote nothing, unless it's said
that they're unresolved.

8. **With a series, unbalanced quantities are booked, and balanced ones are refused.** SPEC.md
   says that reported quantities must balance, and so does rule 6. The program does follow
   README.md's "as if written once for each tank", so that sentence is at odds with them here.
   - `Pumped 20 m3 from FPT, received in 3P 20 m3, 3S 20 m3` should be unresolved, since 20 m3 left
     and 40 m3 arrived. The program takes 40,000 L from Fore Peak. So it takes 100,000 L for
     `Pumped 50 m3 from FPT, into 3P and 3S, 50 m3 each`.
   - `Pumped from FPT 20 m3 and APT 20 m3, 20 m3 received in 3P` should be unresolved, since half
     of the water is missing. It puts 40,000 L into No.3 DB Port.
   - `Pumped 40 m3 from FPT, received in 3P 20 m3, 3S 20 m3` balances, so it should be booked, or
     be unresolved for a true reason. It's unresolved with "its quantities don't balance: 40,000 L
     against 20,000 L".
9. **Water is booked the wrong way if a listed verb ends in "into", "from" or "to".** Each line was
   added to the verb list. README.md says that "from sea", "to sea" and a "to" straight before a
   tank are obeyed, so each entry should go the way that it says, or be unresolved.
   - With `pumped into, fill`, `FPT pumped into the sea 50 m3` puts 50,000 L *into* Fore Peak from
     the sea. Without that line, it's rightly a discharge.
   - With `pumped from, discharge`, `FPT pumped from sea 50 m3` is booked as a discharge to the sea.
   - With `discharged to, discharge`, `50 m3 discharged to APT` takes 50,000 L *out of* Aft Peak.
10. **A point or a small word in a listed name books the water to another tank.** These should go to
    the tank that was meant, or be unresolved, since NOTES.md leaves a name unresolved if it may be
    part of another. Unlike those of bug 2, each differs only a little from a listed name.
    - `Fwd. Deep Tank ballasted 50 m3` fills Deep Tank, and `Stbd. No.3 DB ballasted 100 m3` fills
      No.3 DB. Both are right without the first point, and README.md says that light punctuation
      doesn't matter. `Sounded Fwd. Deep Tank 400 m3` is taken for a sounding of Deep Tank.
    - `Ballasted Topside tank 3P 50 m3` and `Ballasted Topside No.3 P 50 m3` fill No.3 DB Port, and
      not No.3 Topside Port.
    - So does `Ballasted 3P T.S.T. 50 m3`, though the misspelled `3P TTS` is unresolved.
11. **A tank such as 3P is lost if only a dash, a colon or a comma parts it from the time.**
    - `0800-3P to APT ballasted 50 m3` should move 50,000 L from No.3 DB Port, as it does with a
      space for the dash, or be unresolved. The water is booked from the sea.
    - `0800-3P sounded empty` should be a sounding, as `0800-FPT sounded empty` is, or be unresolved
      (rule 5). It shows nowhere in the report. Nor does it with `0800:3P` or `0800,3P`.
12. **More that is lost as in bug 1,** though no listed tank is hidden.
    - `Ballasted No.3 DB Port 50 m3 / S 60 m3` should be unresolved, as it is with "Stbd" for "S".
      It puts the starboard tank's 60,000 L into No.3 DB Port, and drops the 50 m3.
      `Ballasted FPT 50 m3 / second run 20 m3` books just 20,000 L.
    - With `H.F.O., ignore` listed, `Noon ROB 300 m3 H.F.O., 20 m3 MGO` should be passed over, as
      the ticket says. It's unresolved, with exit code 1.
13. **The end of a number with an O typed for a 0 is booked.** `Transferred 1.O5 m3 from FPT to APT`
    books 5,000 L, `Ballasted 1OO5 L into APT` books 5 L, and `Ballasted 1,OO0 L into APT` books
    0 L. None gives those amounts, so they should be unresolved, as `1O5 L` is.

### For the owner to decide
README.md or NOTES.md allows these too, and the first review doesn't list them. All end with exit
code 0.

- **Logs are taken in the order given, whatever their dates.** `day*.log` puts day10.log before
  day2.log. With 100 m3 taken on day 2 and discharged on day 10, that hid an overfill of Fore Peak.
- **One transfer that is told from both ends counts twice.**
  `Pumped 20 m3 from FPT to APT, APT filled 20 m3` also takes 20 m3 from the sea.
  `Deballasted FPT 20 m3, APT 18 m3 received` discharges both tanks, and the missing 2 m3 isn't
  reported.
- **A line about the entry before it is passed over,** and that entry stays booked.
  `Disregard previous entry` and `Correction: last entry should read 40` show nowhere. Nor does
  `to barge alongside`, wrapped from `Deballasted FPT 50 m3`, which goes to the sea.
- **A phrase that begins with "from" joins the operation before it,** even across a full stop.
  `Ballasted FPT 50 m3. From APT, filled 3P 20 m3` takes the 50 m3 from APT, and the 20 m3 from the
  sea. `Deballasted FPT 50 m3. From 0900 crew working in APT` goes to APT.
- **A reason or a remark gives the other end** in `Deballasted FPT 50 m3 due to leak in APT` and
  `Ballasted APT 50 m3, FPT to APT line isolated`. Both are booked from FPT to APT.
- **The sea is assumed for water that went elsewhere** in `Deballasted FPT 50 m3 in aft peek`,
  `Discharged FPT 50 m3 in port reception facility` and `Discharged FPT 50 m3 to 5000 DWT lighter`.
- **An unknown word can reverse an operation or multiply it.** `D/ballasted FPT 50 m3` and
  `FPT ballasted out 50 m3` are booked as fills, and `Ballasted FPT in 2 runs of 20 m3` as 20 m3.
- **Points make an alias an unknown word.** `Sounded F.P.T. empty` and
  `Sounded No.3 D.B. Port empty` show nowhere, and `F.P.T. to APT ballasted 50 m3` is booked from
  the sea.
- **An operation in tonnes shows nowhere if it has no listed tank or verb,** as in
  `Ballast exchange completed, 500 t`.
