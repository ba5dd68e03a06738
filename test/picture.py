"""Reads an animation or a slide as a flat list of shapes, each with its place and its time on screen."""
import cmath
import itertools
import math
import re
import xml.etree.ElementTree as ET
from dataclasses import dataclass, replace
from functools import cached_property

from model import BOTTOM, LEFT, RIGHT, TOP

SVG = "{http://www.w3.org/2000/svg}"
FOREVER = math.inf

# The way to each side of a square, where y goes down the page.
DIRECTIONS = {TOP: (0, -1), RIGHT: (1, 0), BOTTOM: (0, 1), LEFT: (-1, 0)}


@dataclass(frozen=True, eq=False)
class Shape:
    kind: str = ""  # patch, text, box, path, cross or u-turn
    value: object = None  # a patch's choice, a text's words, or a path's points
    element: object = None
    x: float = 0
    y: float = 0
    scale: float = 1
    degrees: float = 0
    begin: float = 0  # It's on screen from this millisecond, until just before `end`.
    end: float = FOREVER
    moves: tuple = ()  # (kind, begin, end, from, to) for each animation that carries it
    node: object = None  # the group with a title that it's in
    parts: tuple = ()  # the shapes that a patch is made of

    @property
    def tip(self):
        """What pointing at it says."""
        return "" if self.node is None else self.node.find(SVG + "title").text

    @property
    def at(self):
        return self.x, self.y

    @property
    def span(self):
        return self.begin, self.end

    def size(self, name):
        return float(self.element.get(name))

    def holds(self, point):
        """Whether a point is inside this box."""
        x, y = point
        return abs(x - self.x) < self.size("width") / 2 and abs(y - self.y) < self.size("height") / 2


def numbers(text):
    return [int(digits.replace(",", "")) for digits in re.findall(r"\d[\d,]*", text)]


def floats(text):
    return [float(number) for number in re.findall(r"-?[\d.]+", text)]


def near(a, b):
    """Whether two points are the same, apart from rounding."""
    return math.dist(a, b) < 0.05


def side_toward(x, y):
    return max(DIRECTIONS, key=lambda side: DIRECTIONS[side][0] * x + DIRECTIONS[side][1] * y)


def points(path):
    """The corners of a path."""
    found = []
    for command, arguments in re.findall(r"([A-Za-z])([^A-Za-z]*)", path):
        values, (x, y) = floats(arguments), found[-1] if found else (0, 0)
        if command in "MLC":
            found.append(tuple(values[-2:]))
        elif command != "Z":
            found.append({"H": (values[0], y), "V": (x, values[0]), "h": (x + values[0], y)}[command])
    return found


def milliseconds(element, name):
    return int(re.fullmatch(r"(\d+)ms", element.get(name))[1])


def timed(element, outer):
    """Narrows the time on screen. Only what stays to the end may be displayed without animation,
    since that's what a still viewer shows."""
    changes = element.findall(SVG + "set")
    if not changes:
        assert element.get("display") is None
        return outer
    [change] = changes
    assert change.get("attributeName") == "display"
    begin, end = milliseconds(change, "begin"), milliseconds(change, "end")
    if element.get("display") == "none":
        assert change.get("to") == "inline"
    else:
        assert (change.get("to"), begin) == ("none", 0)
        begin, end = end, FOREVER
    return replace(outer, begin=max(outer.begin, begin), end=min(outer.end, end))


def moved(outer, x, y):
    offset = complex(x, y) * cmath.rect(outer.scale, math.radians(outer.degrees))
    return replace(outer, x=outer.x + offset.real, y=outer.y + offset.imag)


def transformed(element, outer):
    for kind, arguments in re.findall(r"(\w+)\((.*?)\)", element.get("transform", "")):
        values = floats(arguments)
        if kind == "translate":
            outer = moved(outer, *values)
        elif kind == "rotate":
            outer = replace(outer, degrees=outer.degrees + values[0])
        else:
            assert kind == "scale"
            outer = replace(outer, scale=outer.scale * values[0])
    for move in element.findall(SVG + "animateTransform"):
        begin = milliseconds(move, "begin")
        ends = move.get("values", f"{move.get('from')};{move.get('to')}").split(";")
        record = (move.get("type"), begin, begin + milliseconds(move, "dur"), *map(floats, ends))
        outer = replace(outer, moves=outer.moves + (record,))
    return outer


def flatten(element, outer, by_id):
    tag = element.tag[len(SVG) :]
    if tag in ("defs", "set", "animateTransform", "title"):
        return
    shape = replace(transformed(element, timed(element, outer)), element=element)
    if tag == "use" and element.get("href").startswith("#patch"):
        assert shape.degrees % 90 == 0
        choice = numbers(element.get("href"))[0], int(shape.degrees) // 90
        parts = tuple(flatten(by_id[element.get("href")[1:]], shape, by_id))
        yield replace(shape, kind="patch", value=choice, parts=parts)
    elif tag == "use":
        yield from flatten(by_id[element.get("href")[1:]], shape, by_id)
    elif tag == "text":
        yield replace(moved(shape, shape.size("x"), shape.size("y")), kind="text", value=element.text)
    elif tag == "rect":
        x = float(element.get("x", 0)) + shape.size("width") / 2
        y = float(element.get("y", 0)) + shape.size("height") / 2
        yield replace(moved(shape, x, y), kind="box")
    elif tag == "path":
        corners = points(element.get("d"))
        if element.get("transform") is None:
            shape = moved(shape, *corners[0])
        yield replace(shape, kind="path", value=corners)
    elif element.find(SVG + "circle") is not None:
        is_curved = "A" in element.find(SVG + "path").get("d")
        yield replace(shape, kind="u-turn" if is_curved else "cross")
    else:
        assert tag in ("svg", "g", "a"), tag
        if tag == "g" and element.find(SVG + "title") is not None:
            shape = replace(shape, node=element)
        for child in element:
            yield from flatten(child, shape, by_id)


class Page:
    """An animation or a slide. Its shapes, and those of each panel, are from back to front."""

    def __init__(self, source):
        self.root = ET.fromstring(source)
        self.by_id = {element.get("id"): element for element in self.root.iter() if element.get("id")}
        self.shapes = list(flatten(self.root, Shape(), self.by_id))

    @cached_property
    def quilt(self):
        return self.panel("1")

    @cached_property
    def tray(self):
        return self.panel("already tried, and led to a dead end")

    @cached_property
    def tree(self):
        return self.panel("Search tree")

    @cached_property
    def nodes(self):
        """The parts of each of the tree's nodes, which are drawn together."""
        groups = itertools.groupby(self.tree, lambda shape: shape.node)
        return [list(parts) for node, parts in groups if node is not None]

    @cached_property
    def buttons(self):
        """The two shapes after each patch, which are its button and its letter."""
        starts = [at for at, shape in enumerate(self.shapes) if shape.kind == "patch"]
        return {shape for at in starts for shape in self.shapes[at + 1 : at + 3]}

    def panel(self, words):
        """The shapes in the panel that always shows these words."""
        [label] = [text for text in self.shapes if text.value == words and text.span == (0, FOREVER)]
        frame = [box for box in only(self.shapes, "box") if box.holds(label.at)][1]  # 0 is the page.
        return [shape for shape in self.shapes if frame.holds(shape.at)]


def only(shapes, *kinds):
    return [shape for shape in shapes if shape.kind in kinds]


def on_screen(shapes, ms):
    return [shape for shape in shapes if shape.begin <= ms < shape.end]


def nearest(shapes, point):
    return min(shapes, key=lambda shape: math.dist(shape.at, point))
