#!/usr/bin/env python3
"""Plays the built program's SVG as a browser would, and checks the rules on what a viewer sees."""
import bisect
import itertools
import math
import os
import subprocess
import xml.etree.ElementTree as ET

SVG = "{http://www.w3.org/2000/svg}"
SLACK = 0.05  # In pixels. Coordinates are written to two decimal places.

SHAPES = """
shape Egg
  egg 60 84
  tilt 10 170
shape Wheel
  wheel 76
  trace 0,-38 0,60
shape Toy
  toy 60 96
  weight 300 at 0,-20
  tilt -130
shape Wedge
  outline 1000,1000 1000,1040 1020,1044 1080,1010 1080,1000
  tilt 0 60 -100
"""


def numbers(text):
    return [float(word) for word in text.split()]


def points(element):
    flat = numbers(element.get("points"))
    return list(zip(flat[::2], flat[1::2]))


class Animation:
    def __init__(self, element):
        self.kind = element.get("type")
        self.is_discrete = element.get("calcMode") == "discrete"
        self.times = [float(time) for time in element.get("keyTimes").split(";")]
        self.values = [numbers(value) for value in element.get("values").split(";")]
        assert self.times == sorted(self.times) and self.times[0] == 0 and self.times[-1] == 1
        assert len(self.times) == len(self.values)

    def at(self, time):
        index = bisect.bisect_right(self.times, time) - 1
        if self.is_discrete:
            return self.values[index]
        share = (time - self.times[index]) / (self.times[index + 1] - self.times[index])
        return [a + (b - a) * share for a, b in zip(self.values[index], self.values[index + 1])]

    def move(self, time, shape):
        value = self.at(time)
        if self.kind == "translate":
            dx, dy = (value + [0])[:2]
            return [(x + dx, y + dy) for x, y in shape]
        cos, sin = math.cos(math.radians(value[0])), math.sin(math.radians(value[0]))
        return [(x * cos - y * sin, x * sin + y * cos) for x, y in shape]


class Stage:
    """The ledge's top is the x axis, and y points down into it."""

    def __init__(self, element):
        groups = [g for g in element.iter(SVG + "g") if g.find(SVG + "animateTransform") is not None]
        self.animations = [Animation(group.find(SVG + "animateTransform")) for group in groups]
        self.corners = points(groups[-1].find(SVG + "polygon[@class='body']"))
        circles = groups[-1].findall(SVG + "circle")
        pens = [circle for circle in circles if circle.get("class").startswith("pen")]
        self.pens = [(0, 0)] + [(float(pen.get("cx")), float(pen.get("cy"))) for pen in pens]
        lines = element.findall(SVG + "polyline")
        self.trails = [line for line in lines if line.get("class").startswith("trail")]

    def place(self, time, shape):
        for animation in reversed(self.animations):
            shape = animation.move(time, shape)
        return shape

    def moments(self):
        """Every key, and a moment between each two."""
        keys = sorted({time for animation in self.animations for time in animation.times})
        return [time for a, b in zip(keys, keys[1:]) for time in (a, (a + b) / 2)]


def check_rolling(stage):
    before = stage.place(0, stage.corners)
    for time in stage.moments():
        now = stage.place(time, stage.corners)
        depth = max(y for _, y in now)
        assert abs(depth) < SLACK, f"sinks or floats by {depth} at {time}"
        assert any(
            abs(a[1]) < SLACK and math.dist(a, b) < SLACK for a, b in zip(before, now)
        ), f"no corner stays put at {time}"
        before = now


def check_trails(stage):
    """The end of the part of a trail that shows is at its pen."""
    assert len(stage.trails) == len(stage.pens)
    for trail, pen in zip(stage.trails, stage.pens):
        line = points(trail)
        lengths = [0, *itertools.accumulate(map(math.dist, line, line[1:]))]
        dash = numbers(trail.get("stroke-dasharray"))[0]
        offset = Animation(trail.find(SVG + "animate"))
        for time in stage.moments():
            shown = dash - offset.at(time)[0]
            index = min(max(bisect.bisect_right(lengths, shown), 1), len(line) - 1)
            (ax, ay), (bx, by) = line[index - 1], line[index]
            share = (shown - lengths[index - 1]) / (lengths[index] - lengths[index - 1] or 1)
            end = (ax + (bx - ax) * share, ay + (by - ay) * share)
            gap = math.dist(end, stage.place(time, [pen])[0])
            assert gap < 1, f"a trail is {gap} pixels from its pen at {time}"


for slope in (0, 3, -25):
    with open("scene.txt", "w") as scene:
        scene.write(f"slope {slope}\ntime 6\nslow 2\n{SHAPES}")
    subprocess.run([os.environ["PROGRAM"], "scene.txt", "out.svg"], check=True, capture_output=True)
    groups = ET.parse("out.svg").iter(SVG + "g")
    stages = [Stage(group) for group in groups if group.get("class") == "stage"]
    assert len(stages) == 7
    for stage in stages:
        check_rolling(stage)
        check_trails(stage)
