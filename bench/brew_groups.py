# Prints the scene of the service manual's load: a row of three brew groups, with 93 parts and about
# 10,000 shapes. Everything fits exactly, except for one screw in each group, and the middle stem.
import math
import random


def point(p):
    return ",".join(f"{round(n, 3) + 0.0:.3f}" for n in p)


def group(number, lines):
    center = 130 * (number - 1)
    rng = random.Random(number)

    def at(p):
        return point((round(p[0], 3) + center, p[1], p[2]))

    def part(name, material):
        lines.append(f"part {name}-{number + 1} {material}")

    def cylinder(operation, start, end, diameter):
        lines.append(f"  {operation} cylinder {at(start)} {at(end)} diameter {diameter}")

    def upright(operation, low, high, diameter, x=0, y=0):
        cylinder(operation, (x, y, low), (x, y, high), diameter)

    def sphere(operation, middle, diameter):
        lines.append(f"  {operation} sphere {at(middle)} diameter {diameter}")

    def perforate(low, high, radius, pitch, diameter):
        for row in range(-40, 41):
            for column in range(-40, 41):
                x, y = pitch * (column + row % 2 / 2), pitch * row * 0.866
                if math.hypot(x, y) <= radius:
                    upright("subtract", low - 0.1, high + 0.1, diameter, x, y)

    turns = [math.radians(15 + 30 * n) for n in range(12)]
    screws = [(41 * math.cos(turn), 41 * math.sin(turn)) for turn in turns]

    part("block", "brass")
    lines.append(f"  add block {at((-50, -50, 0))} {at((50, 50, 60))}")
    upright("add", 60, 72, 36)
    upright("add", -14, 0, 72)
    upright("subtract", -15, -4, 60)
    upright("subtract", -5, 31, 6)
    upright("subtract", 30, 73, 20)
    for x, y in screws:
        upright("subtract", 42, 61, 5, x, y)
    for n in range(30):
        turn = math.radians(12 * n)
        height = 8 + 28 * rng.random()
        if n % 2:
            outer = (75 * math.cos(turn), 75 * math.sin(turn), height + 24 * rng.random() - 8)
            inner = (2 * math.cos(turn), 2 * math.sin(turn), height)
        else:
            side, offset = (51 if n % 4 else -51), 70 * rng.random() - 35
            outer, inner = (side, offset, height), (-side / 5, offset, height)
            if n % 8 < 4:
                outer, inner = (offset, side, height), (offset, -side / 5, height)
        cylinder("subtract", outer, inner, [2, 3, 4, 6, 2.5][n % 5])

    part("seat", "ptfe")
    upright("add", 30, 35, 20)
    upright("subtract", 29, 36, 6)
    sphere("subtract", (0, 0, 38), 12)

    part("stem", "steel")
    sphere("add", (0, 0, 37.9 if number == 1 else 38), 12)
    upright("add", 38, 100, 7)

    part("gland", "bronze")
    upright("add", 52, 80, 20)
    upright("add", 72, 78, 32)
    upright("subtract", 51, 81, 7)
    upright("subtract", 60, 68, 13)

    part("packing", "rubber")
    upright("add", 60, 68, 13)
    upright("subtract", 59, 69, 7)

    for n, (x, y) in enumerate(screws):
        part(f"washer{n + 1}", "copper")
        upright("add", 60, 61, 11, x, y)
        upright("subtract", 59, 62, 5, x, y)
        part(f"screw{n + 1}", "steel")
        upright("add", 41.7 if n == 2 + number else 42, 61, 5, x, y)
        upright("add", 61, 66, 8.5, x, y)
        upright("subtract", 63, 67, 4, x, y)

    part("screen", "steel")
    upright("add", -8, -4, 60)
    upright("subtract", -7.2, -3, 57)
    perforate(-8, -7.2, 27, 1.2, 0.5)

    part("basket", "steel")
    upright("add", -38, -8, 60)
    upright("add", -15, -14, 70)
    upright("subtract", -37.4, -7, 58.4)
    perforate(-38, -37.4, 25, 1.3, 0.4)


def scene():
    lines = ["wedge x through 0,0,-20 from 90 to 180"]
    for number in range(3):
        group(number, lines)
    return "\n".join(lines) + "\n"


if __name__ == "__main__":
    print(scene(), end="")
