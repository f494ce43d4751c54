# Two valleys that meet at a saddle. A gondola also runs between their villages, but stops early.
zone Europe/Zurich

village westdorf
village eastdorf
place saddle
place peak
place bowl

#     name        from      to        minutes  last
lift  west-chair  westdorf  saddle    10       16:30
lift  east-chair  eastdorf  saddle    12       16:00
lift  bowl-tbar   bowl      peak      8        15:45
lift  peak-chair  saddle    peak      6        16:10
lift  gondola     eastdorf  westdorf  25       14:00
lift  gondola     westdorf  eastdorf  25       14:30

#     name        from      to        minutes  last   level
slope home-run    saddle    westdorf  20       16:45  blue
slope east-road   saddle    eastdorf  25       16:45  green
slope ridge       peak      saddle    7        16:30  red
slope couloir     peak      westdorf  15       16:40  black
slope powder      peak      bowl      5        15:30  red
slope bowl-exit   bowl      eastdorf  18       16:30  blue
