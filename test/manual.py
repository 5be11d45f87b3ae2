#!/usr/bin/env python3
# Draws some of the service manual's pictures at full size with the built program, $PROGRAM. Each
# checksum covers the report and every pixel.
import os
import subprocess
import sys
import zlib
from pathlib import Path

PROJECT = Path(__file__).parent.parent
Path("valve").write_text((PROJECT / "examples" / "valve.scene").read_text())
Path("brew").write_bytes(subprocess.check_output([sys.executable, PROJECT / "bench" / "brew_groups.py"]))

for scene, azimuth, elevation, exit_code, checksum in [
    ("valve", -36, 24, 0, 0xDEB94571),
    ("valve", -90, 0, 0, 0x13B413AF),
    ("valve", -50, -55, 0, 0x1EBFB01D),
    ("brew", -36, 24, 1, 0xC5C1EED2),
    ("brew", -90, 0, 1, 0x3215B94E),
    ("brew", -50, -55, 1, 0x3F7FA3BE),
]:
    options = f"{scene} -o out.png --width 7016 --height 4961 --azimuth {azimuth} --elevation {elevation}"
    done = subprocess.run([os.environ["PROGRAM"], *options.split()], capture_output=True, timeout=120)
    assert (done.returncode, done.stderr) == (exit_code, b""), done
    rows = zlib.decompress(Path("out.png").read_bytes()[41:-16])
    assert zlib.crc32(rows, zlib.crc32(done.stdout)) == checksum, options
