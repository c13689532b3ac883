Transfers
  Line              Litres  From          To
  soundings.log:3  100,000  sea           No.3 DB
  soundings.log:3   60,000  sea           No.3 DB Port
  soundings.log:4   20,000  Fore Peak     No.3 DB
  soundings.log:4   20,000  Fore Peak     No.3 DB Port
  soundings.log:6   40,000  No.3 DB       sea
  soundings.log:6   40,000  No.3 DB Port  sea

Tank Fore Peak (capacity 200,000 L)
  Line              Change    Level
  opening                   120,000
  soundings.log:4  -20,000  100,000  to No.3 DB
  soundings.log:4  -20,000   80,000  to No.3 DB Port

Tank No.3 DB (capacity 250,000 L)
  Line               Change    Level
  opening                          0
  soundings.log:3  +100,000  100,000  from sea
  soundings.log:4   +20,000  120,000  from Fore Peak
  soundings.log:6   -40,000   80,000  to sea

Tank No.3 DB Port (capacity 150,000 L)
  Line              Change   Level
  opening                        0
  soundings.log:3  +60,000  60,000  from sea
  soundings.log:4  +20,000  80,000  from Fore Peak
  soundings.log:6  -40,000  40,000  to sea

Soundings
  Line             Tank          Sounded  Computed  Difference      New
  soundings.log:1  Fore Peak     120,000   120,000           0        0
  soundings.log:1  No.3 DB             0         0           0        0
  soundings.log:1  No.3 DB Port        0         0           0        0
  soundings.log:5  Fore Peak      81,000    80,000      +1,000   +1,000
  soundings.log:5  No.3 DB       120,000   120,000           0        0
  soundings.log:5  No.3 DB Port   50,000    80,000     -30,000  -30,000  OFF
  soundings.log:7  No.3 DB        80,000    80,000           0        0
  soundings.log:7  No.3 DB Port   10,000    40,000     -30,000        0  OFF

Levels out of range
  none

Unresolved entries
  none

Valve entries with no quantity
  none

Water balance
  On board at the start  120,000 L
  Taken from the sea     160,000 L
  Discharged to the sea   80,000 L
  On board at the end    200,000 L

7 entries read: 6 transfers, 0 unresolved, 0 levels out of range, 8 soundings, 2 off.
