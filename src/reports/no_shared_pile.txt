ANCHOR LEVELS TRIED
Depth (m)  Length (m)  Force (kN)  Bending (kNm)  Steel (kg)  Section
    0.000           -           -              -           -  needs soil below the deepest described layer
    1.000           -           -              -           -  needs soil below the deepest described layer

CASE Main

CONDITIONS (depths are below the top of the wall)
Excavation floor  6.000 m
Water             none
Surface loads     none
Passive factor    1.5
Least pressure    5 kPa for each metre of depth, in soil with cohesion
Least embedment   1.000 m

SOIL
Layer  Bottom (m)     Ka     Kp
Sand        9.000  0.307  3.255

CASE Deep

CONDITIONS (depths are below the top of the wall)
Excavation floor  6.000 m
Water             none
Surface loads     none
Passive factor    1.5
Least pressure    5 kPa for each metre of depth, in soil with cohesion
Least embedment   4.000 m

SOIL
Layer  Bottom (m)     Ka     Kp
Sand       25.000  0.307  3.255
