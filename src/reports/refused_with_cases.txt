ANCHOR LEVELS TRIED
Depth (m)  Length (m)  Force (kN)  Bending (kNm)  Steel (kg)  Section
    1.000           -           -              -           -  needs soil below the deepest described layer
    3.000           -           -              -           -  First dig: anchor too low: the wall would tip over it

CASE Main

CONDITIONS (depths are below the top of the wall)
Excavation floor  6.000 m
Water             none
Surface loads     none
Passive factor    1.5
Least pressure    5 kPa for each metre of depth, in soil with cohesion
Least embedment   0.500 m

SOIL
Layer      Bottom (m)     Ka     Kp
Sand            6.000  0.333  3.000
Crust           6.800  1.000  1.000
Soft clay       8.200  1.000  1.000

CASE Flooded

CONDITIONS (depths are below the top of the wall)
Excavation floor  6.000 m
Water             at 6.000 m behind and 3.000 m in front, 9.8 kN/m3
Surface loads     none
Passive factor    1.5
Least pressure    5 kPa for each metre of depth, in soil with cohesion
Least embedment   2.000 m

SOIL
Layer      Bottom (m)     Ka     Kp
Sand            6.000  0.333  3.000
Crust           6.800  1.000  1.000
Soft clay       8.200  1.000  1.000

CASE First dig

CONDITIONS (depths are below the top of the wall)
Excavation floor  3.500 m
Water             none
Surface loads     none
Passive factor    1.5
Least pressure    5 kPa for each metre of depth, in soil with cohesion
Least embedment   0.500 m

SOIL
Layer      Bottom (m)     Ka     Kp
Sand            6.000  0.333  3.000
Crust           6.800  1.000  1.000
Soft clay       8.200  1.000  1.000
