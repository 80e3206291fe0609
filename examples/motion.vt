// Which way did it move? A cross to look at, then a bar that drifts above a flickering disc.
canvas 800x600
background gray
rounding steady
duration tolerance 10ms

shape fixation cross 24 black
shape bar rectangle 20x200 white
shape disc circle 120 #e0e0e0

repeat 10 {
  show fixation for 500ms
  together {
    show bar at -60,0 for 110ms drift to 60,0
    show disc at 0,200 for 400ms flicker 7.5Hz
  }
  pause 750ms within 5%
  show bar at 60,0 for 110ms drift to -60,0
  pause 750ms within 5%
}
