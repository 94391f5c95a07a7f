P<UTOERIKSSON<<ANNA<MARIA<<<<<<<<<<<<<<<<<<<
L898902C36UTO7408122F1204159ZE184226B<<<<<10

P<UTOERIKSS0N<<ANNA<MARIA<<<<<<<<<<<<<<<<<<<
L8989O2C36UTO74O8122F1204159ZE184226B<<<<<10

I<UTOD23145B907<<<<<<<<<<<<<<<
7408122M1204159UTO<<<<<<<<<<<6
PAPANDROPOULOUS<<JONATHON<ALEC

P<UTOERIKSSON<<ANNA<MARIA<<<<<<<<<<<<<<<<
L898902C36UTO7408122F1204159ZE184226B<<<<<10

P<UTOERIKSSON<<ANNA<MARIA<<<<<<<<<<<<<<<<<<<
L898902C36UTO7408122F1204159ZE184226B<<<<10
