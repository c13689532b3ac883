0600 Pilot away. Wind NW 5, sea moderate.
0710 Opened No.3 DB Port suction valve
0800 Ballasted No.3 DB Port 100 m3
0930 Transferred 45.5 m3 from FPT to No.3 DB
1100 Pumped 20 m3 from forepeak, 18 m3 received in 3P
1315 60,000 ltrs pumped fm FPT into no 3 db (p)
1500 Deballasted 3P 30 m3 to correct list
1620 Ballasted aft peek 40 m3
