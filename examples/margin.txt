10 lifts from 3 crane positions.
No lift may use more than 85% of the load table.

Position 1: lifts 1 to 4, from (10.5, 15.5), lying east-west
Way in and out: 14 m from the road at (6.5, 25.5), lying north-south, turning at (6.5, 15.5).

Lift  Panel             Pick-up m  Set-down m  Load kg  Capacity kg  Used
   1  West gable            6.671       6.533    2,430        5,600   44%
   2  North wall, west      6.671      10.975    1,790        2,900   62%
   3  South wall, west      6.671       4.511    1,940        5,600   35%
   4  Spine wall            6.671       9.193    1,500        2,900   52%

Position 2: lifts 5 to 9, from (24.5, 15.5), lying east-west
Way in and out: 13 m from the road at (27.5, 25.5), lying north-south, turning at (27.5, 15.5).

Lift  Panel             Pick-up m  Set-down m  Load kg  Capacity kg  Used
   5  North wall, east      6.520      11.347    1,750        2,200   80%
   6  South wall, east      6.520       5.353    2,000        5,600   36%
   7  East gable            6.520       6.707    3,500        5,600   63%
   8  Roof, west            6.520      12.350    1,600        2,200   73%
   9  Roof, east            6.520       7.906    1,570        3,900   41%

The crane has to leave this place before lift 10 (Porch), which lands on it.

Position 3: lift 10, from (24.5, 17.5), lying east-west
Way in and out: 11 m from the road at (27.5, 25.5), lying north-south, turning at (27.5, 17.5).

Lift  Panel  Pick-up m  Set-down m  Load kg  Capacity kg  Used
  10  Porch      4.528       4.950      710        8,500    9%

Workable places for position 1

   0         5         10        15        20        25        30
 0 # # # # # # # # # # # # # # # # # # # # # # # # # # # # # # # # # #
 1 # # # # # # # . . . . . . . . . . . . . . . . . . . . . . . . . . #
 2 # # # # # . . . . . . . . . . . . . . . . . . . . . . . . . . . . #
 3 # # # . . . . . . . . . . . . . . . . . . . . . . . . . . . . . . #
 4 # . . . . . . . . . . . . . . . . . . . . . . . . . . . . . . . . #
 5 # . . . . . . . . . . P P P P P P P # # # # # . . . . . . . . . . #
 6 # . . . . . . . . . . P # # # # P P # # # # # . . . . . . . . . . #
 7 # . . . . . . . . . . P # # # # P P # # # # # . . . . . . . . . . #
 8 # . . . . . . . . . . P # # # # P P # # # # # . . . . . . . . . . #
 9 # . . . . . . . . . . P # # # # P P # # # # # . . . . . . . . . . #
10 # . . . . . . . . . . P # # # # P P # # # # # . . . . . . . . . . #
11 # . . . . . + | | . . P # # # # P P # # # # # . . . . . . . . . . #
12 # . . . . + + | | . . P P P P P P P # # # # # . . . . . . . . . . #
13 # . . . . + + | | . . . . . . . . T . . . . . . . . . . . . . . . #
14 # . . . . + + + . . . . . . . . . T . . . . . . . . . . . . . . . #
15 # . . . . . - - - - @ . . . . . . T . . . . . . . . . . . . . . . #
16 # . . . . . . . . . . . . . . . . T . . . . . . . . . . . . . . . #
17 # . . . . . . . . . . . . . . . . T . . . . . . . . . . . . . . . #
18 # . . . . . . . . . . . . . . . . T . . . . . . . . . . . . . . . #
19 # . . . . . . . . . . . . . . . . T . . . . . . . . . . . . . . . #
20 # . . . . . . . . . . . . . . . . T . . . . . . . . . . . . . . . #
21 # . . . . . . . . . . . . . . . . T . . . . . . . . . . . . . . . #
22 # . . . . . . . . D . . . . . . . T . . . . . . . . . . . . . . . #
23 # . . . . . . . . . . . . . . . . T . . . . . . . . . . . . . . . #
24 # # # # . . . . # # # # # # # # # # # # # # # # # # . . . . # # # #
25 R R R R R R R R R R R R R R R R R R R R R R R R R R R R R R R R R R
26 R R R R R R R R R R R R R R R R R R R R R R R R R R R R R R R R R R
27 R R R R R R R R R R R R R R R R R R R R R R R R R R R R R R R R R R
28 R R R R R R R R R R R R R R R R R R R R R R R R R R R R R R R R R R
29 R R R R R R R R R R R R R R R R R R R R R R R R R R R R R R R R R R
30 R R R R R R R R R R R R R R R R R R R R R R R R R R R R R R R R R R

Workable places for position 2

   0         5         10        15        20        25        30
 0 # # # # # # # # # # # # # # # # # # # # # # # # # # # # # # # # # #
 1 # # # # # # # . . . . . . . . . . . . . . . . . . . . . . . . . . #
 2 # # # # # . . . . . . . . . . . . . . . . . . . . . . . . . . . . #
 3 # # # . . . . . . . . . . . . . . . . . . . . . . . . . . . . . . #
 4 # . . . . . . . . . . . . . . . . . . . . . . . . . . . . . . . . #
 5 # . . . . . . . . . . P P P P P P P P P P P P . . . . . . . . . . #
 6 # . . . . . . . . . . P P P P P P P P P P P P . . . . . . . . . . #
 7 # . . . . . . . . . . P P P P P P P P P P P P . . . . . . . . . . #
 8 # . . . . . . . . . . P P P P P P P P P P P P . . . . . . . . . . #
 9 # . . . . . . . . . . P P P P P P P P P P P P . . . . . . . . . . #
10 # . . . . . . . . . . P P P P P P P P P P P P . . . . . . . . . . #
11 # . . . . . . . . . . P P P P P P P P P P P P . . . . . . . . . . #
12 # . . . . . . . . . . P P P P P P P P P P P P . . . . . . . . . . #
13 # . . . . . . . . . . . . . . . . T . . . . . . . . . . . . . . . #
14 # . . . . . . . . . . . . . . . . T . . . . . . . . . . . . . . . #
15 # . . . . . . . . . . . . . . . . T . . . . . . @ . . . . . . . . #
16 # . . . . . . . . . . . . . . . . T . . . . . . . . . . . . . . . #
17 # . . . . . . . . . . . . . . . . T . . . . . . . . . . . . . . . #
18 # . . . . . . . . . . . . . . . . T . . . . . . . . . . . . . . . #
19 # . . . . . . . . . . . . . . . . T . . . . . . . . . . . . . . . #
20 # . . . . . . . . . . . . . . . . T . . . . . . . . . . . . . . . #
21 # . . . . . . . . . . . . . . . . T . . . . . . . . . . . . . . . #
22 # . . . . . . . . . . . . . . . . T . . . . . . . D . . . . . . . #
23 # . . . . . . . . . . . . . . . . T . . . . . . . . . . . . . . . #
24 # # # # . . . . # # # # # # # # # # # # # # # # # # . . . . # # # #
25 R R R R R R R R R R R R R R R R R R R R R R R R R R R R R R R R R R
26 R R R R R R R R R R R R R R R R R R R R R R R R R R R R R R R R R R
27 R R R R R R R R R R R R R R R R R R R R R R R R R R R R R R R R R R
28 R R R R R R R R R R R R R R R R R R R R R R R R R R R R R R R R R R
29 R R R R R R R R R R R R R R R R R R R R R R R R R R R R R R R R R R
30 R R R R R R R R R R R R R R R R R R R R R R R R R R R R R R R R R R

Workable places for position 3

   0         5         10        15        20        25        30
 0 # # # # # # # # # # # # # # # # # # # # # # # # # # # # # # # # # #
 1 # # # # # # # . . . . . . . . . . . . . . . . . . . . . . . . . . #
 2 # # # # # . . . . . . . . . . . . . . . . . . . . . . . . . . . . #
 3 # # # . . . . . . . . . . . . . . . . . . . . . . . . . . . . . . #
 4 # . . . . . . . . . . . . . . . . . . . . . . . . . . . . . . . . #
 5 # . . . . . . . . . . P P P P P P P P P P P P . . | | + + . . . . #
 6 # . . . . . . . . . . P P P P P P P P P P P P . . | | + + . . . . #
 7 # . . . . . . . . . . P P P P P P P P P P P P . . | | + + . . . . #
 8 # . . . . . . . . . . P P P P P P P P P P P P . . | | + + . . . . #
 9 # . . . . . . . . . . P P P P P P P P P P P P . . | | + + . . . . #
10 # . . . . . . . . . . P P P P P P P P P P P P . . | | + + . . . . #
11 # . . . . . . . . . . P P P P P P P P P P P P . . | | + + . . . . #
12 # . . . . . . . . . . P P P P P P P P P P P P . . | | + + . . . . #
13 # . . . . . . . | . . . . . . . . T . P P P P . . | | + + . . . . #
14 # . . . . . . . | . . . . . . . . T . P P P P . . | + + + . . . . #
15 # . . . . . . + + - - . . . . . . T . . . . . . . | + + + . . . . #
16 # . . . . . . + + + - . . . . . . T . . . . . . . | + + + . . . . #
17 # . . . . . . + + + + . . . . . . T . . . . . . @ - - - + . . . . #
18 # . . . . . + + + + + . . . . . . T . . . . . . . . . . . . . . . #
19 # . . . . . + + + + + . . . . . . T . . . . . . . . . . . . . . . #
20 # . . . . . | . . . . . . . . . . T . . . . . . . . . . . . . . . #
21 # . . . . . . . . . . . . . . . . T . . . . . . . . . . . . . . . #
22 # . . . . . . . . . . . . . . . . T . . . . . . . D . . . . . . . #
23 # . . . . . . . . . . . . . . . . T . . . . . . . . . . . . . . . #
24 # # # # . . . . # # # # # # # # # # # # # # # # # # . . . . # # # #
25 R R R R R R R R R R R R R R R R R R R R R R R R R R R R R R R R R R
26 R R R R R R R R R R R R R R R R R R R R R R R R R R R R R R R R R R
27 R R R R R R R R R R R R R R R R R R R R R R R R R R R R R R R R R R
28 R R R R R R R R R R R R R R R R R R R R R R R R R R R R R R R R R R
29 R R R R R R R R R R R R R R R R R R R R R R R R R R R R R R R R R R
30 R R R R R R R R R R R R R R R R R R R R R R R R R R R R R R R R R R

Key to the maps. A place is where the middle of the crane stands.
  @  the chosen place
  +  workable either way
  |  workable, lying north-south
  -  workable, lying east-west
  D  delivery point
  P  panel in place by the last lift
  #  out of bounds
  T  trench
  R  road, for driving only
  .  firm ground
