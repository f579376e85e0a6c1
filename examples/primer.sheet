# A made-up data sheet. Temperatures are those of the steel.
product: Meadowlark 400 epoxy primer
minimum curing temperature: 5 C
maximum humidity: 85 %
dew point margin: 3 C

# The minimum and maximum wait before the next coat.
at 5 C: 36 h to 21 d
at 10 C: 24 h to 14 d
at 15 C: 16 h to 10 d
at 20 C: 12 h to 7 d
at 25 C: 8 h to 5 d
at 30 C: 6 h to 3 d
at 40 C: 3.5 h to 36 h
at 55 C: 90 min to 16 h
