#!/usr/bin/env python3
# Fills large assemblies with the built program, $PROGRAM. It runs in an empty folder.
import math
import os
import resource
import subprocess
import sys
from pathlib import Path

BREW = subprocess.check_output([sys.executable, Path(__file__).parent.parent / "bench" / "brew_groups.py"], text=True)


def fill(scene):
    Path("scene").write_text(scene)
    command = [os.environ["PROGRAM"], "scene", "-o", "out.png"]
    done = subprocess.run(command, capture_output=True, text=True, timeout=120)
    assert done.stderr == "", done.stderr
    return [line.removeprefix("water ") for line in done.stdout.splitlines() if line.startswith("water ")]


def holds(line, cubic_mm):
    return abs(1000 * float(line.split()[2]) / cubic_mm - 1) < 0.001


def used():
    return resource.getrusage(resource.RUSAGE_CHILDREN)


def seconds_to_fill(scene, millilitres):
    start = used().ru_utime
    [line] = fill("wedge z through 0,0,0 from -90 to 0\nwater w from 0,0,100\n" + scene)
    assert holds(line, 1000 * millilitres), line
    return used().ru_utime - start


# Level fins cost about what upright ones do, in a round boiler or under a round cover. This comes
# first, since the memory is the most that any run so far has taken.
level = "".join(f"part fin{z} copper\nadd block -170,-80,{z} 170,80,{z + 1}\n" for z in range(-75, 75, 3))
upright = "".join(f"part fin{y} copper\nadd block -170,{y},-80 170,{y + 1},80\n" for y in range(-75, 75, 3))
round_shell = """
part shell steel
add cylinder -190,0,0 190,0,0 diameter 250
subtract cylinder -188,0,0 188,0,0 diameter 246
"""
covered_tank = """
part shell steel
add block -190,-125,-125 190,125,125
subtract block -188,-123,-123 188,123,123
part cover steel
add cylinder -190,0,125 190,0,125 diameter 250
subtract block -200,-130,-10 200,130,125
"""
usual = seconds_to_fill(round_shell + upright, 15_151)
assert seconds_to_fill(round_shell + level, 15_151) < 4 * usual
assert seconds_to_fill(covered_tank + level, 20_034) < 4 * usual
assert used().ru_maxrss * (1 if sys.platform == "darwin" else 1024) < 10**9

# Each group's ports and basket are stopped. Its water gets through the screen, and to no other group.
waters = stoppers = ""
for x in [-130, 0, 130]:
    waters += f"water w{x} from {x},0,20 to {x},0,-30 {x},0,-37.7 65,0,0\n"
    stoppers += f"stopper cylinder {x},0,-39 {x},0,-38 diameter 60\n"
    stoppers += f"stopper block {x - 50},-50,60 {x + 50},50,61\n"
    for side in [-51, 50]:
        stoppers += f"stopper block {x + side},-50,0 {x + side + 1},50,60\n"
        stoppers += f"stopper block {x - 50},{side},0 {x + 50},{side + 1},60\n"
assert fill(BREW + waters) == ["w-130: leaks", "w0: leaks", "w130: leaks"]
report = fill(BREW + waters + stoppers)
assert all(line.endswith(" ml, no leak found") for line in report[::2]), report
assert report[1::2] == [f"w{x}: doesn't reach 65.000,0.000,0.000" for x in [-130, 0, 130]], report

# A boiler that fills the 400 mm cube has a wall of 0.001 mm, and then a pinhole. The vast stopper
# mustn't hide that.
boiler = """
part boiler copper
add sphere 0,0,0 diameter 400
subtract sphere 0,0,0 diameter 399.998
stopper block -10000,-10000,-10000 10000,10000,-200
water w from 0,0,0
"""
[line] = fill(boiler)
assert holds(line, math.pi / 6 * 400**3), line
assert fill(boiler + "subtract cylinder 0,0,0 50,70,-190 diameter 0.25") == ["w: leaks"]

# The largest tank runs between the furthest corners.
[line] = fill("""
part tank steel
add cylinder -10000,-10000,-10000 10000,10000,10000 diameter 10000
subtract cylinder -9999.999,-9999.999,-9999.999 9999.999,9999.999,9999.999 diameter 9999.999
water w from 0,0,0
""")
assert holds(line, math.pi * 5000**2 * 20000 * math.sqrt(3)), line
