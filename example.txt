# The office table tennis cup.

[bracket]
# From top to bottom: team, seed. Neighbors meet first.
Owls, 1
bye
Hares, 4
Otters, 5
Foxes, 2
bye
Badgers, 3
Moles, 6

[rounds]
Quarterfinal, points 1, upset 1
Semifinal, best of 3, points 2, per seed 0.5
Final, best of 5, points 4

[chances]
# The chance that the row's team wins one game against the column's.
vs,      Foxes, Badgers, Hares, Otters, Moles
Owls,    55%,   60%,     2/3,   70%,    80%
Foxes,   -,     50%,     60%,   65%,    75%
Badgers, -,     -,       55%,   60%,    70%
Hares,   -,     -,       -,     55%,    60%
Otters,  -,     -,       -,     -,      55%
