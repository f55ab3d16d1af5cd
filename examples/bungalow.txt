10 lifts from 2 crane positions.

Position 1: lifts 1 to 4, from (8.5, 13.5), lying north-south

Lift  Panel             Pick-up m  Set-down m  Load kg  Capacity kg  Used
   1  West gable            8.515       5.223    2,550        3,900   66%
   2  North wall, west      8.515      10.082    2,050        2,900   71%
   3  South wall, west      8.515       5.688    1,850        3,900   48%
   4  Spine wall            8.515       9.618    1,650        2,900   57%

Position 2: lifts 5 to 10, from (25.5, 13.5), lying north-south

Lift  Panel             Pick-up m  Set-down m  Load kg  Capacity kg  Used
   5  North wall, east      8.515      10.082    2,050        2,900   71%
   6  South wall, east      8.515       5.688    1,900        3,900   49%
   7  East gable            8.515       5.223    2,550        3,900   66%
   8  Roof, west            8.515      12.350    1,250        2,200   57%
   9  Roof, east            8.515       7.107    1,250        3,900   33%
  10  Porch                 8.515       4.528      750        3,900   20%
