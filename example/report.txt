Transfers
  Line         Litres  From          To
  deck.log:3  100,000  sea           No.3 DB Port
  deck.log:4   45,500  Fore Peak     No.3 DB
  deck.log:6   60,000  Fore Peak     No.3 DB Port
  deck.log:7   30,000  No.3 DB Port  sea

Tank Fore Peak (capacity 200,000 L)
  Line         Change    Level
  opening              120,000
  deck.log:4  -45,500   74,500  to No.3 DB
  deck.log:6  -60,000   14,500  to No.3 DB Port

Tank No.3 DB (capacity 250,000 L)
  Line         Change   Level
  opening                   0
  deck.log:4  +45,500  45,500  from Fore Peak

Tank No.3 DB Port (capacity 150,000 L)
  Line          Change    Level
  opening                     0
  deck.log:3  +100,000  100,000  from sea
  deck.log:6   +60,000  160,000  from Fore Peak, OVER CAPACITY
  deck.log:7   -30,000  130,000  to sea

Soundings
  none

Levels out of range
  deck.log:6: leaves No.3 DB Port 10,000 L over capacity
    "1315 60,000 ltrs pumped fm FPT into no 3 db (p)"

Unresolved entries
  deck.log:5: its quantities don't balance: 20,000 L against 18,000 L
    "1100 Pumped 20 m3 from forepeak, 18 m3 received in 3P"
  deck.log:8: it names no listed tank
    "1620 Ballasted aft peek 40 m3"

Valve entries with no quantity
  deck.log:2: 0710 Opened No.3 DB Port suction valve

Water balance
  On board at the start  120,000 L
  Taken from the sea     100,000 L
  Discharged to the sea   30,000 L
  On board at the end    190,000 L

8 entries read: 4 transfers, 2 unresolved, 1 level out of range, 0 soundings, 0 off.
