// A cross to look at, a short gap, and then a flash to its right.
canvas 800x600
shape fix cross 24 white
shape dot circle 40 white

show fix for 500ms
pause 200ms
show dot at 200,0 for 80ms
