# A pin that's 0.25 mm too long for its hole.
wedge z through 0,0,0 from -90 to 0

part plate brass
  add block -10,-10,0 10,10,8
  subtract cylinder 0,0,9 0,0,3 diameter 6

part pin steel
  add cylinder 0,0,2.75 0,0,14 diameter 6
  add sphere 0,0,16 diameter 9
