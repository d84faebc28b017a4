#!/usr/bin/env python3
"""Plays the built program's SVG as a browser would. What a viewer sees has to keep the rules, and
be the roll that the report describes."""
import bisect
import collections
import itertools
import math
import os
import re
import subprocess
import xml.etree.ElementTree as ET

SVG = "{http://www.w3.org/2000/svg}"
SLACK = 0.05  # In pixels. Coordinates are written to two decimal places.
OPENING = 0.8  # Seconds that the picture waits before the rolls begin.
SLOW = 2

# A ledge's length, the start along it, and its stops.
Ledge = collections.namedtuple("Ledge", "length start stops")
OPEN = Ledge(800, 330, {})
WALLED = Ledge(170, 80, {"left": 0.9, "right": 0.6})
HALF_WALLED = Ledge(170, 80, {"right": 0})

SHAPES = """
shape Egg
  egg 60 84
  tilt 10 170
shape Wheel
  wheel 76
  trace 0,-38 0,60
shape Toy
  toy 60 96
  weight 300 at 0,-20
  tilt -130
shape Wedge
  outline 1000,1000 1000,1040 1020,1044 1080,1010 1080,1000
  tilt 0 60 -100
shape Square
  wheel 60 4
  tilt 45
shape Drilled
  wheel 70 9
  hole 30 at -8,12
  hole 3 at 15,-10
  weight 5 at 15,-10
  trace -10,15
  tilt 50
"""
HOLES = {"Drilled": [(30, -8, 12), (3, 15, -10)]}


def numbers(text):
    return [float(word) for word in text.split()]


def points(element):
    flat = numbers(element.get("points"))
    return list(zip(flat[::2], flat[1::2]))


def plate(group):
    """The corners of the body in a group, and the center and radius of each hole cut from it."""
    element = group.find("*[@class='body']")
    if element.tag == SVG + "polygon":
        return points(element), []
    assert element.get("fill-rule") == "evenodd"
    outline, *circles = re.findall(r"M(.*?)Z", element.get("d"))
    holes = []
    for circle in circles:
        (left, y), there, back = map(numbers, circle.split("a"))
        radius = there[0]
        assert there == [radius, radius, 0, 0, 0, 2 * radius, 0]
        assert back == [radius, radius, 0, 0, 0, -2 * radius, 0]
        holes.append((left + radius, y, radius))
    flat = numbers(outline)
    return list(zip(flat[::2], flat[1::2])), holes


def turned(degrees, shape):
    cos, sin = math.cos(math.radians(degrees)), math.sin(math.radians(degrees))
    return [(x * cos - y * sin, x * sin + y * cos) for x, y in shape]


def transforms(element):
    """The numbers of each step in a transform attribute."""
    return [numbers(step) for step in re.findall(r"\((.*?)\)", element.get("transform"))]


def span(corners):
    return max(math.dist(corners[0], corner) for corner in corners)


def same_tilt(a, b):
    return abs((a - b + 180) % 360 - 180) < 0.006


class Animation:
    def __init__(self, element):
        self.kind = element.get("type")
        self.is_discrete = element.get("calcMode") == "discrete"
        self.seconds = float(element.get("dur").removesuffix("s"))
        self.times = [float(time) for time in element.get("keyTimes").split(";")]
        self.values = [numbers(value) for value in element.get("values").split(";")]
        assert self.times == sorted(self.times) and self.times[0] == 0 and self.times[-1] == 1
        assert len(self.times) == len(self.values)

    def at(self, time):
        index = bisect.bisect_right(self.times, time) - 1
        if self.is_discrete:
            return self.values[index]
        share = (time - self.times[index]) / (self.times[index + 1] - self.times[index])
        return [a + (b - a) * share for a, b in zip(self.values[index], self.values[index + 1])]

    def move(self, time, shape):
        value = self.at(time)
        if self.kind == "translate":
            dx, dy = (value + [0])[:2]
            return [(x + dx, y + dy) for x, y in shape]
        return turned(value[0], shape)


class Stage:
    """The ledge's top is the x axis, and y points down into it."""

    def __init__(self, card, lane, ledge):
        self.ledge = ledge
        self.portrait = card.find(f"{SVG}g/{SVG}g/*[@class='body']/..")
        self.texts = [text.text for text in lane.iter(SVG + "text")]
        element = lane.find(f"{SVG}g/{SVG}g[@class='stage']")
        self.slope = transforms(element)[1][0]
        self.scale = float(element.find(SVG + "rect").get("width")) / ledge.length
        boxes = element.findall(SVG + "rect[@class='ledge stop']")
        self.stops = [[float(box.get(name)) for name in ("x", "y", "width")] for box in boxes]
        self.ghost = element.find(f"{SVG}g/{SVG}polygon[@class='ghost']/..")
        groups = [g for g in element.iter(SVG + "g") if g.find(SVG + "animateTransform") is not None]
        self.animations = [Animation(group.find(SVG + "animateTransform")) for group in groups]
        self.stills = [transforms(group)[0] for group in groups]
        self.turning = next(each for each in self.animations if each.kind == "rotate")
        self.figure = groups[-1]
        self.corners = plate(self.figure)[0]
        circles = groups[-1].findall(SVG + "circle")
        pens = [circle for circle in circles if circle.get("class").startswith("pen")]
        self.pens = [(0, 0)] + [(float(pen.get("cx")), float(pen.get("cy"))) for pen in pens]
        lines = element.findall(SVG + "polyline")
        self.trails = [line for line in lines if line.get("class").startswith("trail")]

    def place(self, time, shape):
        for animation in reversed(self.animations):
            shape = animation.move(time, shape)
        return shape

    def balance_point(self, time):
        return self.place(time, [(0, 0)])[0]

    def depth(self, side, x):
        """How far beyond that end of the ledge a point is."""
        return -x if side == "left" else x - self.ledge.length * self.scale

    def moment(self, seconds):
        """When the picture shows that many seconds of the roll. Short rolls may all be over, and
        then it's just before the picture plays again."""
        return min((OPENING + seconds * SLOW) / self.turning.seconds, 0.999)

    def moments(self):
        """Every key, and a moment between each two."""
        keys = sorted({time for animation in self.animations for time in animation.times})
        return [time for a, b in zip(keys, keys[1:]) for time in (a, (a + b) / 2)]


def check_rolling(stage):
    def height(time):
        return -turned(stage.slope, [stage.balance_point(time)])[0][1]

    before = stage.place(0, stage.corners)
    for time in stage.moments():
        assert height(time) < height(0) + SLACK, f"is higher than it began at {time}"
        now = stage.place(time, stage.corners)
        depth = max(y for _, y in now)
        assert abs(depth) < SLACK, f"sinks or floats by {depth} at {time}"
        assert any(
            abs(a[1]) < SLACK and math.dist(a, b) < SLACK for a, b in zip(before, now)
        ), f"no corner stays put at {time}"
        before = now


def check_stops(stage):
    """Each stop's face is at its end of the ledge, and the shape stays short of it and its top."""
    assert len(stage.stops) == len(stage.ledge.stops)
    for side, (left, top, width) in zip(stage.ledge.stops, stage.stops):
        assert abs(min(stage.depth(side, x) for x in (left, left + width))) < SLACK
        for time in stage.moments():
            for x, y in stage.place(time, stage.corners):
                assert stage.depth(side, x) < SLACK, f"is inside the {side} stop at {time}"
                assert y > top - SLACK, f"is taller than the {side} stop at {time}"


def check_trails(stage):
    """The end of the part of a trail that shows is at its pen."""
    assert len(stage.trails) == len(stage.pens)
    for trail, pen in zip(stage.trails, stage.pens):
        line = points(trail)
        lengths = [0, *itertools.accumulate(map(math.dist, line, line[1:]))]
        dash = numbers(trail.get("stroke-dasharray"))[0]
        offset = Animation(trail.find(SVG + "animate"))
        for time in stage.moments():
            shown = dash - offset.at(time)[0]
            index = min(max(bisect.bisect_right(lengths, shown), 1), len(line) - 1)
            (ax, ay), (bx, by) = line[index - 1], line[index]
            share = (shown - lengths[index - 1]) / (lengths[index] - lengths[index - 1] or 1)
            end = (ax + (bx - ax) * share, ay + (by - ay) * share)
            gap = math.dist(end, stage.place(time, [pen])[0])
            assert gap < 1, f"a trail is {gap} pixels from its pen at {time}"


class Told:
    """What the report says of one roll. `shape` is all that it says of that roll's shape."""

    def __init__(self, shape, line, hit):
        self.shape, self.hit = shape, hit
        self.tilt, self.words = re.fullmatch(r"  From a tilt of (\S+)°: (.*)", line).groups()
        self.verdict = re.match(r"stays|rests|leans|balances|reaches the \w+|is still", self.words)[0]
        self.seconds = float(self.find(r"after (\S+) s") or 0)
        right, left = self.find(r"(\S+) mm to the right"), self.find(r"(\S+) mm to the left")
        self.distance = float(right or 0) - float(left or 0)
        self.rocks = 1 if "back once" in self.words else int(self.find(r"rocked (\d+)") or 0)

    def find(self, pattern):
        match = re.search(pattern, self.words)
        return match and match[1]


def check_shape(stage, told):
    """The body has the report's corners, around the report's balance point."""
    count, x, y = re.search(r"(\d+) corners\b.* at (\S+),(\S+)\.", told.shape).groups()
    assert len(stage.corners) == int(count)
    for edge, from_x, from_y in re.findall(r"^    (\d+)\S* +(\S+),(\S+)", told.shape, re.M):
        corner = (float(from_x) - float(x), float(y) - float(from_y))
        assert math.dist([mm * stage.scale for mm in corner], stage.corners[int(edge) - 1]) < SLACK


def check_holes(stage, told):
    """The body and its portrait have the scene's holes, under the marks, with their rims on top."""
    holes = HOLES.get(told.shape.splitlines()[0], [])
    balance_x, balance_y = map(float, re.search(r"point at (\S+),(\S+)\.", told.shape).groups())
    for figure in (stage.figure, stage.portrait):
        corners, cut = plate(figure)
        scale = stage.scale * span(corners) / span(stage.corners)
        circles = figure.findall(SVG + "circle[@class='rim']")
        rims = [[float(circle.get(name)) for name in ("cx", "cy", "r")] for circle in circles]
        assert len(cut) == len(rims) == len(holes)
        assert all(circle.get("fill") == "none" for circle in circles)
        for (diameter, x, y), *drawn in zip(holes, cut, rims):
            true = [mm * scale for mm in (x - balance_x, balance_y - y, diameter / 2)]
            assert all(math.dist(each, true) < SLACK for each in drawn), f"{drawn} isn't {true}"

        layers = {"body": 0, "weight": 1, "pen": 1, "balance": 1, "quarters": 1, "rim": 2}
        classes = [each.get("class", "none").split()[0] for each in figure]
        order = [layers[name] for name in classes if name in layers]
        assert order == sorted(order)


def check_start(stage, told):
    assert stage.texts[0] == f"From a tilt of {told.tilt}°, it {told.words}"
    assert same_tilt(stage.turning.at(0)[0], float(told.tilt))
    assert abs(stage.balance_point(0)[0] - stage.ledge.start * stage.scale) < SLACK
    (dx, dy), (tilt,) = transforms(stage.ghost)
    ghost = [(x + dx, y + dy) for x, y in turned(tilt, points(stage.ghost[0]))]
    assert max(map(math.dist, ghost, stage.place(0, stage.corners))) < SLACK


def check_distance(stage, told, times):
    """The reported distance, which is rounded to a tenth of a millimeter, is within those shown."""
    moved = [stage.balance_point(time)[0] / stage.scale - stage.ledge.start for time in times]
    slack = 0.05 + SLACK / stage.scale
    assert min(moved) - slack < told.distance < max(moved) + slack, f"{moved} mm: {told.words}"


def check_end(stage, told):
    end = stage.turning.times[-2]
    assert stage.moment(told.seconds - 0.006) < end < stage.moment(told.seconds + 0.006)
    assert stage.texts[-1] in (stage.texts[0], f"{told.seconds:.2f} s"), "the charts' time"
    check_distance(stage, told, [end])
    for animation, still in zip(stage.animations, stage.stills):
        assert animation.at(end) == animation.values[-1] == still, "doesn't stay as it ended"

    length = stage.ledge.length * stage.scale
    corners = stage.place(end, stage.corners)
    down = {index + 1: x for index, (x, y) in enumerate(corners) if abs(y) < SLACK}
    if told.verdict == "reaches the left":
        assert min(down.values()) < SLACK
    elif told.verdict == "reaches the right":
        assert max(down.values()) > length - SLACK
    else:
        assert all(0 < x < length for x in down.values())

    if edge := told.find(r"on edge (\d+)"):
        assert {int(edge), int(edge) % len(corners) + 1} <= down.keys()
    if tilt := told.find(r"at (\S+)° after"):
        assert same_tilt(stage.turning.at(end)[0], float(tilt))
    if corner := told.find(r"on corner (\d+)"):
        assert list(down) == [int(corner)]
    if side := told.find(r"on the (\w+) stop"):
        assert abs(max(stage.depth(side, x) for x, _ in corners)) < SLACK, "leans on nothing"


def check_hit(stage, told):
    """The shape is first shown at a stop when and where the report says, if it ever is."""
    assert [text for text in stage.texts if "hits" in text] == ([told.hit] if told.hit else [])
    touches = (
        (time, side, -y / stage.scale)
        for time in stage.turning.times[:-1]
        for x, y in stage.place(time, stage.corners)
        for side in stage.ledge.stops
        if stage.depth(side, x) > -SLACK
    )
    if not told.hit:
        assert not any(touches), f"hits a stop: {told.words}"
        return

    pattern = r"First hits the (\w+) stop after (\S+) s, at \d+ mm/s, (\S+) mm above the ledge\."
    side, seconds, height = re.fullmatch(pattern, told.hit).groups()
    early, late = (stage.moment(float(seconds) + lag) for lag in (-0.006, 0.006))
    first = list(itertools.takewhile(lambda touch: touch[0] < late, touches))
    assert all(time > early and at == side for time, at, _ in first), told.hit
    assert any(abs(mm - float(height)) < 0.05 + SLACK / stage.scale for *_, mm in first), told.hit


def check_rocking(stage, told):
    """Counts the swings of a degree or more. Each but the first is a rock back."""
    swings, way, low = 0, 0, stage.turning.values[0][0]
    high = low
    for (tilt,) in stage.turning.values:
        low, high = min(low, tilt), max(high, tilt)
        if way <= 0 and tilt - low >= 1:
            swings, way, high = swings + 1, 1, tilt
        elif way >= 0 and high - tilt >= 1:
            swings, way, low = swings + 1, -1, tilt
    assert max(swings - 1, 0) == told.rocks, f"{swings} swings: {told.words}"


def run(ledge, slope, seconds):
    """Returns a stage and a part of the report for each roll."""
    with open("scene.txt", "w") as scene:
        scene.write(f"slope {slope}\nledge {ledge.length}\nstart {ledge.start}\n")
        scene.writelines(f"stop {side} {bounce}\n" for side, bounce in ledge.stops.items())
        scene.write(f"time {seconds}\nslow {SLOW}")
        scene.write(SHAPES)
    command = [os.environ["PROGRAM"], "scene.txt", "out.svg"]
    report = subprocess.check_output(command, encoding="utf-8")
    picture = ET.parse("out.svg")
    durations = {each.get("dur") for each in picture.iterfind(".//*[@dur]")}
    assert len(durations) == 1, "the animations don't share a clock"
    stages = [
        Stage(card, lane, ledge)
        for card in picture.iterfind(f".//{SVG}rect[@class='card']/..")
        for lane in card.iterfind(f".//{SVG}text[@class='outcome']/..")
    ]
    shapes = report.split("\n\n")
    pattern = r"(  From .*)(?:\n    (First .*))?"
    tolds = [Told(shape, *lines) for shape in shapes for lines in re.findall(pattern, shape)]
    assert len(stages) == len(tolds) == 9
    return stages, tolds


verdicts = set()
for ledge, slope in itertools.product((OPEN, WALLED, HALF_WALLED), (0, 3, 25, -25)):
    stages, tolds = run(ledge, slope, 6)
    for stage, told in zip(stages, tolds):
        assert stage.slope == slope
        check_rolling(stage)
        check_stops(stage)
        check_trails(stage)
        check_shape(stage, told)
        check_holes(stage, told)
        check_start(stage, told)
        check_end(stage, told)
        check_hit(stage, told)
        check_rocking(stage, told)
        verdicts.add(told.verdict)

    # A roll that's cut short is reported where the whole roll's picture shows it at that time. It
    # may fall between two frames, so it's only right to within a third of a frame.
    for seconds in (0.1, 0.4, 2):
        for stage, told in zip(stages, run(ledge, slope, seconds)[1]):
            times = [stage.moment(seconds + lag) for lag in (-0.005, 0, 0.005)]
            check_distance(stage, told, times)

assert len(verdicts) == 7, f"the scenes only reach these outcomes: {verdicts}"
