DESIGN (for each metre of wall)
Pile length   8.500 m, of which 2.500 m is below the floor
Anchor        1.000 m below the top, 5.000 m above the floor
Anchor force  88.1 kN
Peak bending  141.3 kNm
Section       S1200, 97 kg/m2, stressed to 117.8 of 180 MPa

CONDITIONS (depths are below the top of the wall)
Excavation floor  6.000 m
Water             none
Surface loads     60 kN/m on a line 0.5 m back
Passive factor    1.5
Least pressure    5 kPa for each metre of depth, in soil with cohesion
Least embedment   1.000 m

SOIL
Layer  Bottom (m)     Ka     Kp
Fill        3.200  0.360  3.000
Sand       25.000  0.283  4.400

ANCHOR LEVELS TRIED
Depth (m)  Length (m)  Force (kN)  Bending (kNm)  Steel (kg)  Section
    1.000       8.500        88.1          141.3       824.5  S1200

CHECKS (pushing and resisting moments are about the anchor)
                        At balance  As ordered
Length (m)                   8.160       8.500
Pushing moment (kNm)         837.3       948.2
Resisting moment (kNm)       837.3      1161.1
Resistance used (%)          100.0        81.7
Anchor force (kN)             85.2        88.1
Peak bending (kNm)           131.3       141.3
Depth of peak (m)            4.367       4.479

PRESSURES (kPa; resisting is passive earth divided by the passive factor)
Depth  Active  Strip,   Water     Water  Pushing  Resisting    Net  Layer  At
  (m)   earth    line  behind  in front
0.000     0.0     0.0     0.0       0.0      0.0        0.0    0.0  Fill
1.000     6.5     9.6     0.0       0.0     16.1        0.0   16.1  Fill   anchor
2.000    13.0     9.2     0.0       0.0     22.2        0.0   22.2  Fill
3.000    19.4     6.1     0.0       0.0     25.5        0.0   25.5  Fill
3.200    20.7     5.5     0.0       0.0     26.2        0.0   26.2  Fill   layer bottom
3.200    16.3     5.5     0.0       0.0     21.8        0.0   21.8  Sand
4.000    20.6     3.7     0.0       0.0     24.3        0.0   24.3  Sand
5.000    26.0     2.3     0.0       0.0     28.3        0.0   28.3  Sand
6.000    31.3     1.5     0.0       0.0     32.8        0.0   32.8  Sand   floor
6.000    31.3     1.5     0.0       0.0     32.8        0.0   32.8  Sand   floor
7.000    36.7     1.0     0.0       0.0     37.7       55.7  -18.0  Sand
8.000    42.1     0.7     0.0       0.0     42.8      111.5  -68.7  Sand
8.160    42.9     0.7     0.0       0.0     43.6      120.4  -76.8  Sand   balance
8.500    44.8     0.6     0.0       0.0     45.4      139.3  -94.0  Sand   toe
