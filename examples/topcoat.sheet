# A made-up data sheet. Temperatures are those of the steel.
product: Bluestem 700 urethane topcoat
minimum curing temperature: 10 C
maximum humidity: 80 %
dew point margin: 3 C

# The waits before the next coat, and the time until this one is safe from the weather.
at 10 C: 16 h to 14 d, dry in 4 h
at 15 C: 12 h to 10 d, dry in 3 h
at 20 C: 8 h to 7 d, dry in 2 h
at 30 C: 4 h to 3 d, dry in 1 h
at 50 C: 2 h to 24 h, dry in 30 min
