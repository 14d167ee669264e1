# An invented city. Six routes share Grand Avenue.
title Riverton Transit

# Grand Avenue, from west to east
station westgate   4  8  Westgate
station market     6  8  Market
station opera      8  8  Opéra
station central   11  8  Central
station museum    14  8  Museum
station cityhall  16  8  City Hall
point   fork      18  8

# The west side
point   split      2  8
station airport   -2  8  Airport
station hangars    0  8  Hangars
station mill       0  6  Old Mill
point   orchard_b -1  5
station orchard   -1  3  Orchard Hill
station docks      0 10  Docks
point   ferry_b   -1 11
station ferry     -1 13  Ferry Quay

# The north side
station zoo        6  5  Zoo
point   nw         6  3
station gardens    8  3  Gardens
station college   11  3  College
station library   11  5  Library
station heights   11  0  North Heights
station stadium   14  3  Stadium
point   ne        16  3
station hospital  16  5  St. Anne's

# The south side
station foundry    6 11  Foundry
point   sw         6 12
point   ssw        7 13
station brewery    9 13  Brewery
station bridge    11 11  King's Bridge
station union     11 13  Union Square
point   sse       15 13
point   se        16 12
station baths     16 11  Roman Baths
point   beach_b   11 15
station beach     13 17  South Beach
station marina     9 17  Marina

# The east side
station expo      20  6  Expo
station lakeside  22  4  Lakeside
station eastgate  21  8  Eastgate
station quarry    23  8  Quarry
point   park_b    20 10
station park      20 13  Deer Park

corridor airport quarry
corridor orchard orchard_b split ferry_b ferry
corridor lakeside fork park_b park
corridor heights beach_b beach
corridor beach_b marina
corridor nw ne se sse ssw sw nw

route M1 #e4002b airport hangars westgate market opera central museum cityhall eastgate quarry
route M2 #0072ce heights college library central bridge union beach_b beach
route M2 #0072ce union beach_b marina
route Ring #f2a900 college stadium ne hospital cityhall baths se sse union brewery ssw sw foundry market zoo nw gardens college
route 12 #00965e orchard orchard_b mill split westgate market opera central museum cityhall fork park_b park
route 14 #84329b ferry ferry_b docks split westgate market opera central museum cityhall fork expo lakeside
route X1 #ff7f32 airport central cityhall fork lakeside
route 27 #00a9b7 orchard orchard_b mill split westgate market central library college heights
route 31 #e56db1 ferry ferry_b docks split market opera central bridge union sse se baths
