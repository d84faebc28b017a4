#!/usr/bin/env python3
"""Makes each part of a scene very large in turn. Each case takes about a second, and would take
many minutes if any work grew with the square of that part."""
import os
import subprocess
import sys

MANY = 200_000
SECONDS = 30

# A bowl whose corners are exactly on a parabola, so that rounding can't dent it.
BOWL = [f"outline {x}e-1,{x * x}e-6" for x in range(-MANY // 2, MANY // 2)]
SQUARE = "outline 0,0 40,0 40,40 0,40"
STOPS = "slope 60\nstop left\nstop right"

# Holes that touch their neighbors, in a row, in a column and in a mesh, and ever larger ones.
SHEET = "outline -1,-1 1e6,-1 1e6,1e6 -1,1e6"
ROW = [f"hole 1 at {x},0" for x in range(MANY)]
COLUMN = [f"hole 1 at 0,{y}" for y in range(MANY)]
MESH = [f"hole 1e-6 at {at % 500}e-6,{at // 500}e-6" for at in range(MANY)]
GROWING = [f"hole {2**power}e-6 at {3 * 2**power // 2}e-6,{2**power}e-6" for power in range(10, 39)]

# The ledge's settings, the lines of the shapes, the exit code, and some of what's printed.
CASES = {
    "a level wheel": ("", [f"wheel 100000 {MANY}"], 0, "200,000 resting places"),
    "a nearly level wheel": ("slope 0.000001", [f"wheel 100000 {MANY}"], 0, "200,000 resting places"),
    "an egg": ("slope 3", [f"egg 100000 130000 {MANY}"], 0, "200000 corners"),
    "a toy": ("slope -3", [f"toy 100000 160000 {MANY}", "weight 300 at 0,-30000"], 0, "200001 corners"),
    "an outline": ("", BOWL, 0, "200000 corners"),
    "a late dent": ("", [*BOWL, "outline 0,9000"], 1, "crosses itself at 0,9000"),
    "an outline given twice": ("", BOWL + BOWL, 1, "crosses itself"),
    "the smallest wheel": ("slope 40\nledge 1000", ["wheel 1"], 0, "360 corners"),
    "weights": ("", [SQUARE, *["weight 1 at 10,10"] * MANY], 0, "point at 10,10."),
    "a row of holes": ("", [SHEET, *ROW], 0, "200,000 holes"),
    "a column of holes": ("", [SHEET, *COLUMN], 0, "200,000 holes"),
    "holes of many sizes": ("", [SHEET, *MESH, *GROWING], 0, "200,029 holes"),
    "a late heap of holes": ("", [SHEET, *MESH, *["hole 1 at 5,5"] * MANY], 1, "overlaps the one at 5,5"),
    "a thin ring": ("slope 3", [f"wheel 100000 {MANY}", "hole 99999.99 at 0,0"], 0, "point at 0,0."),
    "traces": ("", [SQUARE, *["trace 10,10"] * (MANY // 4)], 0, "stays at rest"),
    "tilts": ("", [SQUARE, *["tilt 90"] * (MANY // 20)], 0, "stays at rest on edge 2"),
    "shapes": ("", [SQUARE, *["shape Another", SQUARE] * (MANY // 40)], 0, "Another"),
    "a wheel between stops": (
        f"{STOPS}\nledge 100400\nstart 50200",
        [f"wheel 100000 {MANY}"],
        0,
        "leans on the right stop",
    ),
    "tilts between stops": (
        f"{STOPS}\nledge 70\nstart 40",
        [SQUARE, *["tilt 90"] * (MANY // 100)],
        0,
        "leans on the right stop",
    ),
}


def trouble(settings, lines, exit_code, words):
    with open("scene.txt", "w") as scene:
        scene.write("\n".join([settings, "time 1", "shape Large", *lines]))
    command = [os.environ["PROGRAM"], "scene.txt", "out.svg"]
    try:
        result = subprocess.run(command, capture_output=True, encoding="utf-8", timeout=SECONDS)
    except subprocess.TimeoutExpired:
        return f"took over {SECONDS} s"
    printed = result.stdout + result.stderr
    if result.returncode != exit_code or words not in printed:
        return f"exited with {result.returncode}: {printed[:300]}"


troubles = [f"{name}: {found}" for name, case in CASES.items() if (found := trouble(*case))]
if troubles:
    sys.exit("\n".join(troubles))
