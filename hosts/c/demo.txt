Loudest wall at night, dB(A)  power  distance  shielding  level
1 High Street                                              63.4
  High Street       8 m away  103.0     -39.6        0.0   63.4
  Tram 4           82 m away   99.0     -50.8      -20.0   28.2
  Mill Lane        62 m away   85.0     -47.9       -9.8   27.3
3 High Street                                              63.4
  High Street       8 m away  103.0     -39.6        0.0   63.4
  Mill Lane        32 m away   85.0     -44.2       -8.0   32.8
  Tram 4           82 m away   99.0     -50.7      -20.0   28.3
Garden House                                               51.9
  High Street      38 m away  103.0     -46.5       -6.1   50.4
  Tram 4           52 m away   99.0     -48.3       -6.6   44.1
  Mill Lane        24 m away   85.0     -41.2       -0.6   43.2
2 Mill Lane                                                56.1
  High Street      36 m away  103.0     -46.1       -1.0   55.9
  Mill Lane        19 m away   85.0     -39.9       -3.6   41.5
  Tram 4           54 m away   99.0     -48.4      -20.0   30.6
Depot Court                                                52.4
  Tram 4           13 m away   99.0     -41.7       -7.2   50.1
  High Street      77 m away  103.0     -50.2       -6.7   46.1
  Mill Lane        20 m away   85.0     -39.9       -0.5   44.6
Tram View                                                  58.5
  Tram 4           10 m away   99.0     -40.5       -0.1   58.4
  Mill Lane        57 m away   85.0     -45.7       -2.7   36.6
  High Street      74 m away  103.0     -50.2      -20.0   32.8

Homes by night level
  under 50       0
  50 to 54.9    14
  55 to 59.9    14
  60 and over   21

Blame for the 35 homes at 55.0 or over
  High Street   27
  Tram 4         8

Each measure alone                cost  homes
  30 km/h on both streets           20      6
  Quiet asphalt on High Street     300      6
  Buses only on High Street        900     27
  Grass track for Tram 4           250      8

Plan for a budget of 400          cost  homes
  30 km/h on both streets           20      6
  Grass track for Tram 4           250      8
It spends 270, and leaves 21 homes over.

Loudest wall after the plan
  1 High Street     60.9
  3 High Street     60.9
  Garden House      49.2
  2 Mill Lane       53.6
  Depot Court       49.0
  Tram View         54.5
