#!/usr/bin/env python3
# Runs the built program, $PROGRAM, on large scenes and the largest picture, and reads its PNG files
# with another implementation of zlib. It runs in an empty folder.
import os
import struct
import subprocess
import zlib
from pathlib import Path

VALVE = (Path(__file__).parent.parent / "examples" / "valve.scene").read_text()


def draw(scene, *options, cores="4"):
    Path("scene").write_text(scene)
    command = [os.environ["PROGRAM"], "scene", "-o", "out.png", *options]
    env = {**os.environ, "STET_CORES": cores}
    done = subprocess.run(command, capture_output=True, text=True, env=env, timeout=120)
    assert done.stderr == "", done.stderr
    return done.returncode, done.stdout, Path("out.png").read_bytes()


def checked_size(png):
    assert png[:8] == b"\x89PNG\r\n\x1a\n"
    chunks, at = {}, 8
    while at < len(png):
        end = at + 8 + int.from_bytes(png[at : at + 4], "big")
        assert zlib.crc32(png[at + 4 : end]) == int.from_bytes(png[end : end + 4], "big")
        chunks[png[at + 4 : at + 8]] = png[at + 8 : end]
        at = end + 4
    assert list(chunks) == [b"IHDR", b"IDAT", b"IEND"]
    width, height = struct.unpack(">II", chunks[b"IHDR"][:8])
    assert len(zlib.decompress(chunks[b"IDAT"])) == (3 * width + 1) * height
    return width, height


# The valve's exact fits hold on 67 million lines of sight.
for width, height in [(8192, 8192), (1, 1), (8192, 1), (1, 8192)]:
    code, report, png = draw(VALVE, "--width", str(width), "--height", str(height))
    assert (code, report) == (0, "no overlaps on any line of sight\n"), report
    assert checked_size(png) == (width, height)

# A plate with 10,000 holes and a pin in each. One pin, deep inside, is a micrometre too thick.
plate = ["wedge z through 0,0,0 from -90 to 0", "part plate brass", "add block -100,-100,0 100,100,30"]
pins = []
for x in range(-99, 100, 2):
    for y in range(-99, 100, 2):
        diameter = "1.001" if (x, y) == (-51, 51) else "1"
        plate.append(f"subtract cylinder {x},{y},-1 {x},{y},31 diameter 1")
        pins += [f"part pin{x}/{y} steel", f"add cylinder {x},{y},20 {x},{y},5 diameter {diameter}"]
scene = "\n".join(plate + pins)
code, report, png = draw(scene)
assert code == 1 and report.startswith("overlap: plate and pin-51/51, "), report
assert report.count("\n") == 1, report
assert draw(scene, cores="1") == (code, report, png)

# Listed last, the plate has to choose its hatching first.
code, report, _ = draw("\n".join(pins + plate))
assert code == 1 and report.startswith("overlap: pin-51/51 and plate, "), report

# Hatch lines change the picture, and not the report.
bare, named = draw(scene), draw(scene + "\nhatch steel grid\nhatch brass steep")
assert named[:2] == bare[:2] and named[2] != bare[2]

# Eight blocks meet at each corner, so the search for room has to give up.
cube = [
    f"part b{x}/{y}/{z} {['brass', 'steel', 'ptfe'][(x + y * z) % 3]}\nadd block {x},{y},{z} {x + 1},{y + 1},{z + 1}"
    for x in range(20) for y in range(20) for z in range(20)
]
assert draw("\n".join(["hatch brass grid", "hatch steel steep", *cube]))[0] == 0

# The frame has to try each of 5,000 long studs against 5,000 slots, before the block that trims them.
spots = [(x, y) for x in range(0, 200, 2) for y in range(0, 100, 2)]
steps = [f"add cylinder {x},{y},0 {x},{y},900 diameter 1" for x, y in spots]
steps += [f"subtract block {x},{y + 100},-1 {x + 1},{y + 101},31" for x, y in spots]
steps += ["subtract block -9,-9,33 300,300,999"]
assert draw("\n".join(["part studded brass", "add block -1,-1,0 200,200,30", *steps]))[0] == 0

# The largest shapes fit each other exactly too, at the furthest corners.
axis = "-10000,-10000,-10000 10000,9999.999,9999.998"
scene = f"""
part sleeve brass
add cylinder {axis} diameter 10000
subtract cylinder {axis} diameter 9999.999
part core steel
add cylinder {axis} diameter 9999.999
"""
for azimuth in ["45", "-45", "225"]:
    assert draw(scene, "--azimuth", azimuth, "--elevation", "35.26")[0] == 0
