# Reviews

## 2027-01-07, of commit 0bb1cb6
I tried about 200 handwritten entries, and the edges of capacity, tolerance and the largest
quantity. I also tried damaged lists, linked, repeated, cut and wrongly encoded logs, the report as
a log, a full disk, 1.8 million random entries, a log of a million lines, and entries of megabytes.
Nothing panicked or was slow, and I found no fault in the ledger. The bugs are all in reading an
entry.

Each entry below was a log by itself, with example/verbs.txt, and example/tanks.csv plus these rows:

    No.3 DB Stbd,150000,0,3S
    Aft Peak,900000,400000,APT
    Deep Tank,900000,400000,D.T.
    Heeling Tank,900000,400000,H.T.
    Water Ballast Tank 5,900000,400000,

### Bugs, worst first
All of these end with exit code 0, and quote nothing.

1. **A tank such as D.T. or H.T. is lost after a quantity, and so is that quantity.**
   - `Ballasted FPT 50 m3 / D.T. 60 m3` is a series, so it should put 50,000 L into Fore Peak and
     60,000 L into Deep Tank, as it does with APT for D.T. (rule 12). The program puts 60,000 L
     into Fore Peak, and nothing into Deep Tank. `Ballasted FPT 50 m3 - H.T. 60 m3` does the same.
   - `Took 60 m3 H.T.` has a listed tank and a volume, so it should be unresolved, as
     `Took 60 m3 APT` is (rule 5). It shows nowhere in the report.
2. **A side tank's water is booked to the centre tank.** These should go to No.3 DB Port or Stbd, or
   be unresolved. SPEC.md says that "No.3 DB Port" is never read as "No.3 DB", and NOTES.md leaves
   a name unresolved if it may be part of another. Each puts 100,000 L into No.3 DB.
   - `Ballasted No.3 DB WBT Port 100 m3`
   - `Ballasted No.3 DB on the starboard side 100 m3`, though it's unresolved with "stbd"
   - `Ballasted No.3 DB on portside 100 m3`
   - `Ballasted port side of No.3 DB 100 m3`
   - `Ballasted No.3 DB 100 m3 (P)`
3. **After "cu.m.", "p.m." or a tank's initials, the next sentence is read as part of the
   operation.** README.md says that a point before a space ends a phrase, and NOTES.md excepts only
   the last point of "L.T." and "R.O.B.".
   - `Deballasted FPT 50 cu.m. Crew working in APT` should be unresolved, as it is with "m3.", since
     a remark can't give the destination. It's booked as 50,000 L from Fore Peak to Aft Peak.
   - `Ballasted FPT at 3 p.m. FW consumption 12 m3` and `Ballasted D.T. FW consumption 12 m3` should
     be unresolved (rule 9). Each books 12,000 L from the sea.
4. **An operation with no readable quantity vanishes into the next one.** An earlier closing note
   knew of this, and it's still there.
   - `Deballasted FPT. Transferred 20 m3 from FPT to APT` should be unresolved, as it is with its
     sentences swapped, since the discharge has no quantity (rules 5 and 6). The transfer is booked,
     and the discharge shows nowhere.
   - `Deballasted 40 cubes from FPT; pumped 20 m3 into APT` should be unresolved too. It's booked as
     20,000 L from Fore Peak to Aft Peak, which neither half says.
5. **Some pumping rates are booked as quantities.** `Ballasted APT at 200 m3 p/hr` should be
   unresolved, as it is with "p/h", since NOTES.md says that a rate isn't a quantity. It books
   200,000 L. So do `200 m3 an hr`, `200 m3 every hour` and `200 m³·h⁻¹`.
6. **An ignored phrase that overlaps a tank's name hides the entry.**
   `Sounded fresh water ballast tank 5 100 m3` names Water Ballast Tank 5, so it should be a
   sounding or be unresolved (rule 5). It shows nowhere in the report.
7. **The start of an odd number is dropped.** `Ballasted APT １50 m3`, with a full-width 1, should
   book 150,000 L or be unresolved. `Ballasted APT=-50 m3` should be unresolved, since its quantity
   has a sign (NOTES.md). Each books 50,000 L.

### For the owner to decide
README.md or NOTES.md allows each of these, but they could put a wrong report before an inspector.
All end with exit code 0, unless a sounding is said to be OFF.

- **Should another liquid ever be booked as ballast, once its word is listed as `ignore`?** The
  ticket passes such an entry over. Beside a tank or a verb, the program disregards the word
  instead. `Filled FW tank 3P 50 m3`, `Bunkered 300 m3 while ballasting APT` and
  `Ballasted FPT, 12 m3, fresh water` are all booked from the sea. The open question in NOTES.md
  mentions only that some entries are still listed.
- **An ignored word can hide misspelled ballast.** `Sounded frepeak 400 m3, FW 120 m3` and
  `Gravitated 40 m3 into aft peek, FW hose connected` show nowhere.
- **A series takes in what was meant as a separate statement.**
  `Ballasted FPT 50 m3; APT 20 m3 emptied` fills both tanks.
  `Ballasted FPT 50 m3; 3P 20 m3 from APT` takes all 70 m3 from APT.
  `Ballasted 3P 20 m3; APT 400 m3, sounded by bosun` puts 400 m3 into APT.
- **A level is booked as an amount moved** in `Stopped ballasting APT at 450 m3`,
  `Before ballasting: APT 400 m3` and `Closed FPT overboard valve, FPT 100 m3`.
- **Something that wasn't done is booked** in `FPT needs ballasting 50 m3` and
  `Ballasted FPT 50 m3 - entry void`.
- **A remark joins the operation** after a dash, or after "L.T.".
  `Deballasted FPT 50 m3 - crew working in APT` goes to APT, and
  `Ballasted FPT at 1500 L.T. FW consumption 12 m3` books 12 m3.
- **Unknown words are passed over.** `Ballasted FPT 1000 plus 200 L` books 200 L,
  `Ballasted 5 m3 into 3P, 4S` gives it all to 3P, and `Discharged FPT 50 m3 onto truck` goes to the
  sea.
- **A time is booked as litres** in `Completed ballasting FPT 1430L`.
- **A valve entry can hold more than a valve.** `Opened FPT sea valve, gravitated 50 cubes` and
  `Closed FPT valve. Sounded FPT empty` are only listed among the valve entries.
- **`Sounded FPT: nil change`** is a sounding of 0 L, and is marked OFF.
- **A copy of a log under another name** has each of its transfers counted twice, with no warning
  unless a level goes out of range or a sounding is OFF.
