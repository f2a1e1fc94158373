Quarterfinal 2
5 judges. The top 2 advance. Interference halves the second-best wave.

Place  Surfer              Total  Best  Second  Status
1      Ana Souza (Red)     12.50  7.50    5.00  advancing
2      Kai Mahoe (Blue)    12.50  6.50    6.00  advancing
3      Zoé Martin (White)  10.76  8.07    2.69  needs 8.47
4      Jo Park (Green)      2.27  2.27       -  no single wave is enough

Waves, in the order ridden
Red     7.50   5.00   1.23
Blue    6.50   6.00
White   8.07   5.37
Green   2.27

Blue: behind Red on countback.
Blue: wave 2 uses 6.0 for 1 missing mark.
White: interference halves the second-best wave, 5.37.
