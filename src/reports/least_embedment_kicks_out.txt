DESIGN (for each metre of wall)
Pile length   9.500 m, of which 3.500 m is below the floor
Anchor        1.000 m below the top, 5.000 m above the floor
Anchor force  70.7 kN
Peak bending  158.0 kNm
Section       S1200, 97 kg/m2, stressed to 131.7 of 180 MPa

CONDITIONS (depths are below the top of the wall)
Excavation floor  6.000 m
Water             none
Surface loads     none
Passive factor    1.5
Least pressure    5 kPa for each metre of depth, in soil with cohesion
Least embedment   1.700 m

SOIL
Layer      Bottom (m)     Ka     Kp
Sand            6.000  0.333  3.000
Crust           6.800  1.000  1.000
Soft clay       8.200  1.000  1.000
Gravel         20.000  0.238  4.204

ANCHOR LEVELS TRIED
Depth (m)  Length (m)  Force (kN)  Bending (kNm)  Steel (kg)  Section
    1.000       9.500        70.7          158.0       921.5  S1200

CHECKS (pushing and resisting moments are about the anchor)
                        At balance  As ordered
Length (m)                   6.656       9.500
Pushing moment (kNm)         434.7      1865.9
Resisting moment (kNm)       435.0      2335.3
Resistance used (%)           99.9        79.9
Anchor force (kN)             47.3        70.7
Peak bending (kNm)            77.7       158.0
Depth of peak (m)            3.968       4.853
The least embedment needs a pile of 8.000 m.
Rounded up to 8.000 m, the toe didn't hold, so the pile was made longer.

PRESSURES (kPa; resisting is passive earth divided by the passive factor)
Depth  Active  Strip,   Water     Water  Pushing  Resisting     Net  Layer      At
  (m)   earth    line  behind  in front
0.000     0.0     0.0     0.0       0.0      0.0        0.0     0.0  Sand
1.000     6.0     0.0     0.0       0.0      6.0        0.0     6.0  Sand       anchor
2.000    12.0     0.0     0.0       0.0     12.0        0.0    12.0  Sand
3.000    18.0     0.0     0.0       0.0     18.0        0.0    18.0  Sand
4.000    24.0     0.0     0.0       0.0     24.0        0.0    24.0  Sand
5.000    30.0     0.0     0.0       0.0     30.0        0.0    30.0  Sand
6.000    36.0     0.0     0.0       0.0     36.0        0.0    36.0  Sand       layer bottom, floor
6.000    30.0     0.0     0.0       0.0     30.0      120.0   -90.0  Crust      floor
6.656    33.3     0.0     0.0       0.0     33.3      128.7   -95.5  Crust      balance
6.800    34.0     0.0     0.0       0.0     34.0      130.7   -96.7  Crust      layer bottom
6.800   100.0     0.0     0.0       0.0    100.0       26.7    73.3  Soft clay
7.000   103.2     0.0     0.0       0.0    103.2       28.8    74.4  Soft clay
8.000   119.2     0.0     0.0       0.0    119.2       39.5    79.7  Soft clay
8.200   122.4     0.0     0.0       0.0    122.4       41.6    80.8  Soft clay  layer bottom
8.200    34.8     0.0     0.0       0.0     34.8      107.6   -72.8  Gravel
9.000    38.6     0.0     0.0       0.0     38.6      152.5  -113.8  Gravel
9.500    41.0     0.0     0.0       0.0     41.0      180.5  -139.5  Gravel     toe
