heat Quarterfinal 2
judges 5
advance 2
penalty halve

surfer Red Ana Souza
surfer Blue Kai Mahoe
surfer White Zoé Martin
surfer Green Jo Park

wave Red    7.0 7.5 7.5 8.0 7.5
wave Blue   6.5 6.5 6.0 7.0 6.5
wave White  8.0 8.2 7.8 8.0 8.5
wave Green  2.0 2.5 2.3 2.0 3.0
wave Red    5.0 5.0 5.5 4.5 5.0
# The third judge missed this one.
wave Blue   6.0 6.0 -   6.2 5.8
wave White  5.5 5.3 5.3 5.0 5.8
interference White
wave Red    1.0 1.5 1.2 1.0 1.5
