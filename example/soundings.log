0600 Soundings: FPT 120 m3, 3C empty, 3P nil
0700 Sounded fog signal
0800 Ballasted 3C 100 m3, 3P 60 m3
1000 Transferred from FPT to 3C and 3P, 20 m3 each
1200 Sounded FPT 3.1 m (81 m3), 3C 120 m3, 3P 50 m3
1500 Deballasted 3C and 3P, 40 m3 each
1800 Final soundings: 3C 80 m3 / 3P 10 m3
