scan,surname,given names,nationality,born,sex,number,issuer,expires,notes
1,ERIKSSON,ANNA MARIA,UTO,1974-08-12,F,L898902C3,UTO,2012-04-15,""
2,ERIKSSON,ANNA MARIA,UTO,1974-08-12,F,L898902C3,UTO,2012-04-15,"0 at 1:12 repaired to O; O at 2:6 repaired to 0; O at 2:16 repaired to 0"
3,PAPANDROPOULOUS,JONATHON ALEC,UTO,1974-08-12,M,,UTO,2012-04-15,"read as a card; name may be cut short; number could be 023145B90 or DZ3145B90 or D23I45B90 or D23145890"
4,ERIKSSON,ANNA MARIA,UTO,1974-08-12,F,L898902C3,UTO,2012-04-15,"name line lengthened by 3"
5,,,,,,,,,"expected 3 lines of 30 characters, or 2 of 36 or 44, but their lengths are [44, 43]"
