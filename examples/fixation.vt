// Keep looking at the cross, while a dot drifts by on each side of it.
canvas 800x600
rounding steady

shape fix cross 24 white
shape dot circle 40 white

hold fix {
  repeat 20 {
    pause 1000ms
    show dot at -200,-100 for 500ms drift to 200,-100
    pause 1000ms
    show dot at 200,100 for 500ms drift to -200,100
    pause 1000ms
    show dot at -100,200 for 500ms drift to -100,-200
    pause 1000ms
    show dot at 100,-200 for 500ms drift to 100,200
  }
}
