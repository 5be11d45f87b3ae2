# The valve of valve.scene, with its ports stopped, and filled with water.

wedge z through 0,0,0 from -90 to 0

part body brass
  add block -13,-13,0 13,13,34
  add cylinder 0,0,34 0,0,42 diameter 22
  add cylinder 13,0,9 30,0,9 diameter 15
  add cylinder 0,-13,24 0,-28,24 diameter 14
  # The inlet, with a socket for its pipe
  subtract cylinder 31,0,9 0,0,9 diameter 6
  subtract cylinder 31,0,9 21,0,9 diameter 9
  subtract sphere 0,0,9 diameter 6
  # The throat and the chamber
  subtract cylinder 0,0,9 0,0,17 diameter 6
  subtract cylinder 0,0,16 0,0,43 diameter 14
  # The outlet
  subtract cylinder 0,0,24 0,-29,24 diameter 6
  subtract cylinder 0,-20,24 0,-29,24 diameter 9
  # A slanted tapping for a pressure gauge
  subtract cylinder 5,0,21 17,0,30 diameter 2

part seat ptfe
  add cylinder 0,0,16 0,0,19.5 diameter 14
  subtract cylinder 0,0,15 0,0,20 diameter 5
  subtract sphere 0,0,21.5 diameter 8

part stem steel
  add sphere 0,0,23.5 diameter 8
  add cylinder 0,0,23.5 0,0,61 diameter 5

part bonnet bronze
  add cylinder 0,0,30 0,0,51 diameter 14
  add cylinder 0,0,42 0,0,46 diameter 25
  subtract cylinder 0,0,29 0,0,52 diameter 5
  subtract cylinder 0,0,35 0,0,40 diameter 10

part packing rubber
  add cylinder 0,0,35 0,0,40 diameter 10
  subtract cylinder 0,0,34 0,0,41 diameter 5

part knob rubber
  add cylinder 0,0,55 0,0,64 diameter 30
  subtract cylinder 0,0,54 0,0,61 diameter 5
  subtract cylinder 16.63,6.888,54 16.63,6.888,65 diameter 10
  subtract cylinder 6.888,16.63,54 6.888,16.63,65 diameter 10
  subtract cylinder -6.888,16.63,54 -6.888,16.63,65 diameter 10
  subtract cylinder -16.63,6.888,54 -16.63,6.888,65 diameter 10
  subtract cylinder -16.63,-6.888,54 -16.63,-6.888,65 diameter 10
  subtract cylinder -6.888,-16.63,54 -6.888,-16.63,65 diameter 10
  subtract cylinder 6.888,-16.63,54 6.888,-16.63,65 diameter 10
  subtract cylinder 16.63,-6.888,54 16.63,-6.888,65 diameter 10

part inlet-pipe copper
  add cylinder 21,0,9 46,0,9 diameter 9
  subtract cylinder 20,0,9 47,0,9 diameter 6

part outlet-pipe copper
  add cylinder 0,-20,24 0,-42,24 diameter 9
  subtract cylinder 0,-19,24 0,-43,24 diameter 6

# The two pipes and the gauge tapping
stopper cylinder 44,0,9 48,0,9 diameter 6
stopper cylinder 0,-41,24 0,-45,24 diameter 6
stopper block 13,-3,24 15,3,30

water supply from 40,0,9 to 0,-38,24
