CONDITIONS (depths are below the top of the wall)
Excavation floor  6.000 m
Water             none
Surface loads     none
Passive factor    1.5
Least pressure    5 kPa for each metre of depth, in soil with cohesion
Least embedment   1.200 m

SOIL
Layer       Bottom (m)     Ka     Kp
Sand             6.000  0.333  3.000
Stiff clay       7.400  1.000  1.000

ANCHOR LEVELS TRIED
Depth (m)  Length (m)  Force (kN)  Bending (kNm)  Steel (kg)  Section
    1.000           -           -              -           -  needs soil below the deepest described layer
