DESIGN (for each metre of wall)
Pile length   8.200 m, of which 2.400 m is below the floor
Anchor        1.500 m below the top, 4.300 m above the floor
Anchor force  61.0 kN
Peak bending  99.3 kNm
Section       S1200, 97 kg/m2, stressed to 82.8 of 180 MPa

CONDITIONS (depths are below the top of the wall)
Excavation floor  5.800 m
Water             none
Surface loads     none
Passive factor    1
Embedment factor  1.2
Least pressure    5 kPa for each metre of depth, in soil with cohesion
Least embedment   1.000 m

SOIL
Layer  Bottom (m)     Ka     Kp
Sand       20.000  0.307  3.255

ANCHOR LEVELS TRIED
Depth (m)  Length (m)  Force (kN)  Bending (kNm)  Steel (kg)  Section
    1.500       8.200        61.0           99.3       795.4  S1200

CHECKS (pushing and resisting moments are about the anchor)
                        At balance  As ordered
Length (m)                   7.717       8.200
Pushing moment (kNm)         600.2       737.6
Resisting moment (kNm)       600.4       995.4
Resistance used (%)          100.0        74.1
Anchor force (kN)             57.1        61.0
Peak bending (kNm)            87.3        99.3
Depth of peak (m)            4.543       4.694
The embedment factor needs a pile of 8.200 m.

PRESSURES (kPa; resisting is passive earth divided by the passive factor)
Depth  Active  Strip,   Water     Water  Pushing  Resisting    Net  Layer  At
  (m)   earth    line  behind  in front
0.000     0.0     0.0     0.0       0.0      0.0        0.0    0.0  Sand
1.000     5.5     0.0     0.0       0.0      5.5        0.0    5.5  Sand
1.500     8.3     0.0     0.0       0.0      8.3        0.0    8.3  Sand   anchor
2.000    11.1     0.0     0.0       0.0     11.1        0.0   11.1  Sand
3.000    16.6     0.0     0.0       0.0     16.6        0.0   16.6  Sand
4.000    22.1     0.0     0.0       0.0     22.1        0.0   22.1  Sand
5.000    27.7     0.0     0.0       0.0     27.7        0.0   27.7  Sand
5.800    32.1     0.0     0.0       0.0     32.1        0.0   32.1  Sand   floor
5.800    32.1     0.0     0.0       0.0     32.1        0.0   32.1  Sand   floor
6.000    33.2     0.0     0.0       0.0     33.2       11.7   21.5  Sand
7.000    38.7     0.0     0.0       0.0     38.7       70.3  -31.6  Sand
7.717    42.7     0.0     0.0       0.0     42.7      112.3  -69.6  Sand   balance
8.000    44.2     0.0     0.0       0.0     44.2      128.9  -84.6  Sand
8.200    45.4     0.0     0.0       0.0     45.4      140.6  -95.2  Sand   toe
