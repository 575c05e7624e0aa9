CONDITIONS (depths are below the top of the wall)
Excavation floor  6.000 m
Water             at 6.000 m behind and 4.000 m in front, 9.81 kN/m3
Surface loads     none
Passive factor    1.5
Least pressure    0 kPa for each metre of depth, in soil with cohesion
Least embedment   1.000 m

SOIL
Layer  Bottom (m)     Ka     Kp
Sand        3.000  0.333  3.000
Clay       25.000  1.000  1.000

ANCHOR LEVELS TRIED
Depth (m)  Length (m)  Force (kN)  Bending (kNm)  Steel (kg)  Section
    1.000           -           -              -           -  the water in front pushes the wall back
