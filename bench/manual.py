# Times builds on the service manual's load: two scenes, from eight viewpoints, at 7016 by 4961.
#
#     python3 bench/manual.py [--rounds N] [--odd] PROGRAM...
#
# Each picture counts its median time. All the programs must give the same pixels and the same
# report. With --odd, it times tiny and unusual scenes instead.
import argparse
import os
import random
import statistics
import subprocess
import tempfile
import time
import zlib
from pathlib import Path

import brew_groups

VALVE = (Path(__file__).parent.parent / "examples" / "valve.scene").read_text()
VIEWPOINTS = [(-36, 24), (-70, 30), (-90, 0), (0, 10), (-120, -25), (135, 35), (-90, 90), (-50, -55)]


def options(width, height, azimuth=-55, elevation=25):
    return f"--width {width} --height {height} --azimuth {azimuth} --elevation {elevation}".split()


def manual():
    views = [options(7016, 4961, *viewpoint) for viewpoint in VIEWPOINTS]
    return [("valve", VALVE, views), ("brew groups", brew_groups.scene(), views)]


def odd():
    rng = random.Random(1)
    wedge = "wedge z through 0,0,0 from -90 to 0\n"

    def ball(reach, diameter):
        center = ",".join(f"{rng.uniform(-reach, reach):.3f}" for _ in range(3))
        return f"sphere {center} diameter {diameter}\n"

    shells = "".join(
        f"part s{n} brass\nadd sphere 0,0,0 diameter {n + 1}\nsubtract sphere 0,0,0 diameter {n}\n"
        for n in range(1, 301)
    )
    heap = "".join(f"part b{n} steel\nadd {ball(20, 15)}" for n in range(100))
    foam = "part foam ptfe\n" + "".join(f"add {ball(30, 6)}subtract {ball(30, 6)}" for _ in range(2500))
    spots = [(x, y) for x in range(-99, 100, 2) for y in range(-99, 100, 2)]
    rng.shuffle(spots)
    pins = "part plate brass\nadd block -100,-100,0 100,100,30\n"
    pins += "".join(f"subtract cylinder {x},{y},-1 {x},{y},31 diameter 1\n" for x, y in spots)
    pins += "".join(f"part p{x}/{y} steel\nadd cylinder {x},{y},5 {x},{y},20 diameter 1\n" for x, y in spots)
    usual = [options(1600, 1200)]
    return [
        ("valve, 16 by 12", VALVE, [options(16, 12)]),
        ("valve, 1600 by 1200", VALVE, usual),
        ("brew groups, 64 by 48", brew_groups.scene(), [options(64, 48)]),
        ("one ball, 8192 a side", "part a steel\nadd " + ball(0, 9), [options(8192, 8192)]),
        ("300 nested shells", wedge + shells, usual),
        ("100 overlapping balls", wedge + heap, usual),
        ("foam of 5,000 balls", wedge + foam, usual),
        ("10,000 pins, shuffled", wedge + pins, usual),
    ]


def checksum_of_rows(png):
    stream, at = b"", 8
    while at < len(png):
        end = at + 8 + int.from_bytes(png[at : at + 4], "big")
        if png[at + 4 : at + 8] == b"IDAT":
            stream += png[at + 8 : end]
        at = end + 4
    return zlib.crc32(zlib.decompress(stream))


def compare(programs, rounds, folder, views):
    medians, sizes = {each: [] for each in programs}, dict.fromkeys(programs, 0)
    for view in views:
        times, answers = {each: [] for each in programs}, set()
        for turn in range(rounds):
            for program in programs:
                out = folder / "out.png"
                start = time.perf_counter()
                done = subprocess.run([program, folder / "scene", "-o", out, *view], capture_output=True)
                times[program].append(1000 * (time.perf_counter() - start))
                assert done.returncode < 2, done.stderr
                if turn == 0:
                    answers.add((done.returncode, done.stdout, checksum_of_rows(out.read_bytes())))
                    sizes[program] += out.stat().st_size
                out.unlink()
        assert len(answers) == 1, f"the programs disagree at {view}"
        for program in programs:
            medians[program].append(statistics.median(times[program]))
    for program in programs:
        each = " ".join(f"{ms:.1f}" for ms in medians[program])
        name = os.path.basename(program)
        print(f"  {name:8} {sum(medians[program]):8.1f} ms {sizes[program] / 1e6:7.3f} MB of PNG  ({each})")


parser = argparse.ArgumentParser()
parser.add_argument("programs", nargs="+")
parser.add_argument("--rounds", type=int, default=5)
parser.add_argument("--odd", action="store_true")
arguments = parser.parse_args()
with tempfile.TemporaryDirectory() as name:
    for title, scene, views in odd() if arguments.odd else manual():
        print(title)
        (Path(name) / "scene").write_text(scene)
        compare(arguments.programs, arguments.rounds, Path(name), views)
