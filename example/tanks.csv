name,capacity_litres,opening_litres,aliases
Fore Peak,200000,120000,FPT; forepeak
No.3 DB,250000,0,3C
No.3 DB Port,150000,0,3P; No.3 DB (P)
