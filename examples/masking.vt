// The shortest flash that the screen can give, and then a mask.
canvas 800x600

shape dot circle 20 white
shape mask rectangle 80 gray

repeat 20 {
  pause 1000ms
  show dot for 1 frame
  pause 2 frames
  show mask for 500ms
}
