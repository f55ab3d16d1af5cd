10 lifts from 2 crane positions.

Position 1: lifts 1 to 4, from (8.5, 13.5), lying north-south
Way in and out: 14 m from the road at (6.5, 25.5), lying north-south, turning at (6.5, 17.5), (8.5, 17.5).

Lift  Panel             Pick-up m  Set-down m  Load kg  Capacity kg  Used
   1  West gable            8.515       5.223    2,550        3,900   66%
   2  North wall, west      8.515      10.082    2,050        2,900   71%
   3  South wall, west      8.515       5.688    1,850        3,900   48%
   4  Spine wall            8.515       9.618    1,650        2,900   57%

Position 2: lifts 5 to 10, from (25.5, 13.5), lying north-south
Way in and out: 14 m from the road at (27.5, 25.5), lying north-south, turning at (27.5, 19.5), (25.5, 19.5).

Lift  Panel             Pick-up m  Set-down m  Load kg  Capacity kg  Used
   5  North wall, east      8.515      10.082    2,050        2,900   71%
   6  South wall, east      8.515       5.688    1,900        3,900   49%
   7  East gable            8.515       5.223    2,550        3,900   66%
   8  Roof, west            8.515      12.350    1,250        2,200   57%
   9  Roof, east            8.515       7.107    1,250        3,900   33%
  10  Porch                 8.515       4.528      750        3,900   20%

Workable places for position 1

   0         5         10        15        20        25        30
 0 # # # # # # # # # # # # # # # # # # # # # # # # # # # # # # # # # #
 1 # # # # # # # . . . . . . . . . . . . . . . . . . . . . . . . . . #
 2 # # # # # . . . . . . . . . . . . . . . . . . . . . . . . . . . . #
 3 # # # . . . . . . . . . . . . . . . . . . . . . . . . . . . . . . #
 4 # . . . . . . . . . . . . . . . . . . . . . . . . . . . . . . . . #
 5 # . . . . . . . . . . P P P P P P P # # # # # . . . . . . . . . . #
 6 # . . . . . . . . . . P # # # # P P # # # # # . . . . . . . . . . #
 7 # . . . . . . . . . . P # # # # P P # # # # # . . . . . . . . . . #
 8 # . . . . . . . . . . P # # # # P P # # # # # . . . . . . . . . . #
 9 # . . . . . . . . . . P # # # # P P # # # # # . . . . . . . . . . #
10 # . . . . . . . . . . P # # # # P P # # # # # . . . . . . . . . . #
11 # . . . . . + | | . . P # # # # P P # # # # # . . . . . . . . . . #
12 # . . . . + + | | . . P P P P P P P # # # # # . . . . . . . . . . #
13 # . . . . + + | @ . . . . . . . . T . . . . . . . . . . . . . . . #
14 # . . . . + + + . . . . . . . . . T . . . . . . . . . . . . . . . #
15 # . . . . . - - - - - . . . . . . T . . . . . . . . . . . . . . . #
16 # . . . . . . . . . . . . . . . . T . . . . . . . . . . . . . . . #
17 # . . . . . . . . . . . . . . . . T . . . . . . . . . . . . . . . #
18 # . . . . . . . . . . . . . . . . T . . . . . . . . . . . . . . . #
19 # . . . . . . . . . . . . . . . . T . . . . . . . . . . . . . . . #
20 # . . . . . . . . . . . . . . . . T . . . . . . . . . . . . . . . #
21 # . . . . . . . . . . . . . . . . T . . . . . . . . . . . . . . . #
22 # . . . . . . . . D . . . . . . . T . . . . . . . . . . . . . . . #
23 # . . . . . . . . . . . . . . . . T . . . . . . . . . . . . . . . #
24 # # # # . . . . # # # # # # # # # # # # # # # # # # . . . . # # # #
25 R R R R R R R R R R R R R R R R R R R R R R R R R R R R R R R R R R
26 R R R R R R R R R R R R R R R R R R R R R R R R R R R R R R R R R R
27 R R R R R R R R R R R R R R R R R R R R R R R R R R R R R R R R R R
28 R R R R R R R R R R R R R R R R R R R R R R R R R R R R R R R R R R
29 R R R R R R R R R R R R R R R R R R R R R R R R R R R R R R R R R R
30 R R R R R R R R R R R R R R R R R R R R R R R R R R R R R R R R R R

Workable places for position 2

   0         5         10        15        20        25        30
 0 # # # # # # # # # # # # # # # # # # # # # # # # # # # # # # # # # #
 1 # # # # # # # . . . . . . . . . . . . . . . . . . . . . . . . . . #
 2 # # # # # . . . . . . . . . . . . . . . . . . . . . . . . . . . . #
 3 # # # . . . . . . . . . . . . . . . . . . . . . . . . . . . . . . #
 4 # . . . . . . . . . . . . . . . . . . . . . . . . . . . . . . . . #
 5 # . . . . . . . . . . P P P P P P P P P P P P . . . . . . . . . . #
 6 # . . . . . . . . . . P P P P P P P P P P P P . . . . . . . . . . #
 7 # . . . . . . . . . . P P P P P P P P P P P P . . . . . . . . . . #
 8 # . . . . . . . . . . P P P P P P P P P P P P . . . . . . . . . . #
 9 # . . . . . . . . . . P P P P P P P P P P P P . . . . . . . . . . #
10 # . . . . . . . . . . P P P P P P P P P P P P . . . . . . . . . . #
11 # . . . . . . . . . . P P P P P P P P P P P P . . | | + . . . . . #
12 # . . . . . . . . . . P P P P P P P P P P P P . . | | + + . . . . #
13 # . . . . . . . . . . . . . . . . T . P P P P . . @ | + + . . . . #
14 # . . . . . . . . . . . . . . . . T . P P P P . . . - - - . . . . #
15 # . . . . . . . . . . . . . . . . T . . . . . . . . - - . . . . . #
16 # . . . . . . . . . . . . . . . . T . . . . . . . . . . . . . . . #
17 # . . . . . . . . . . . . . . . . T . . . . . . . . . . . . . . . #
18 # . . . . . . . . . . . . . . . . T . . . . . . . . . . . . . . . #
19 # . . . . . . . . . . . . . . . . T . . . . . . . . . . . . . . . #
20 # . . . . . . . . . . . . . . . . T . . . . . . . . . . . . . . . #
21 # . . . . . . . . . . . . . . . . T . . . . . . . . . . . . . . . #
22 # . . . . . . . . . . . . . . . . T . . . . . . . D . . . . . . . #
23 # . . . . . . . . . . . . . . . . T . . . . . . . . . . . . . . . #
24 # # # # . . . . # # # # # # # # # # # # # # # # # # . . . . # # # #
25 R R R R R R R R R R R R R R R R R R R R R R R R R R R R R R R R R R
26 R R R R R R R R R R R R R R R R R R R R R R R R R R R R R R R R R R
27 R R R R R R R R R R R R R R R R R R R R R R R R R R R R R R R R R R
28 R R R R R R R R R R R R R R R R R R R R R R R R R R R R R R R R R R
29 R R R R R R R R R R R R R R R R R R R R R R R R R R R R R R R R R R
30 R R R R R R R R R R R R R R R R R R R R R R R R R R R R R R R R R R

Key to the maps. A place is where the middle of the crane stands.
  @  the chosen place
  +  workable either way
  |  workable, lying north-south
  -  workable, lying east-west
  D  delivery point
  P  panel in place by the last lift
  #  out of bounds
  T  trench
  R  road, for driving only
  .  firm ground
