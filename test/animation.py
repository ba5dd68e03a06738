#!/usr/bin/env python3
"""Plays the SVG that the built program writes, and compares what's on screen in each shot with a
search of its own."""
import math
import os
import pathlib
import random
import subprocess
from dataclasses import dataclass

import picture
from model import BOTTOM, LEFT, RIGHT, TOP, options, search
from picture import FOREVER, numbers, on_screen, only

# How long each kind of shot lasts, compared with a placement.
BEATS = {"opening": 2, "placement": 1, "retreat": 2, "summary": 3, "ending": 3}

# The way to each side of a square, where y goes down the page.
DIRECTIONS = {TOP: (0, -1), RIGHT: (1, 0), BOTTOM: (0, 1), LEFT: (-1, 0)}


@dataclass
class Shot:
    kind: str
    begin: int
    end: float
    headline: str
    detail: str
    first: int  # the steps that were taken before it
    layouts: list  # the model's layout as it begins, and after each of its steps

    @property
    def before(self):
        return self.layouts[0]

    @property
    def after(self):
        return self.layouts[-1]

    @property
    def middle(self):
        return self.begin if self.end == FOREVER else (self.begin + self.end) // 2


class Film:
    """One run of the program, beside the model's search of the same puzzle."""

    def __init__(self, patches, columns, rows, limit, seconds):
        self.patches, self.columns, self.rows, self.length = patches, columns, rows, 1000 * seconds
        self.fabrics = list(dict.fromkeys(name for sides in patches for name in sides))
        self.ending, self.history = search(patches, columns, rows, limit)

        arguments = f"- --grid {columns}x{rows} --limit {limit} --time {seconds}s".split()
        listing = "".join(" ".join(sides) + "\n" for sides in patches).encode()
        run = subprocess.run([os.environ["PROGRAM"], *arguments], input=listing, capture_output=True)
        assert run.returncode == 0, run.stderr
        self.report = run.stderr.decode()
        self.shapes, self.by_id = picture.read(run.stdout)
        self.quilt = self.panel("1")
        self.tray = self.panel("clashes on this side")
        self.tree = self.panel("Search tree")
        self.shots = self.read_shots()

    def panel(self, words):
        """The shapes in the panel that always shows these words."""
        [label] = [text for text in self.shapes if text.value == words and text.span == (0, FOREVER)]
        frame = [box for box in only(self.shapes, "box") if box.holds(label.at)][1]  # 0 is the page.
        return [shape for shape in self.shapes if frame.holds(shape.at)]

    def read_shots(self):
        """Follows the captions, and checks the count that's shown with each."""
        texts, shots, shown, summarized = only(self.shapes, "text"), [], 0, 0
        for headline, detail, account in zip(texts, texts[1:], texts[2:]):
            if " shown + " not in (account.value or ""):
                continue
            assert headline.span == detail.span == account.span
            first = shown + summarized
            if not shots:
                kind = "opening"
            elif account.end == FOREVER:
                kind = "ending"
            elif headline.value.startswith("Fast forward"):
                kind = "summary"
                summarized += numbers(headline.value)[0]
            else:
                is_longer = len(self.history[first + 1]) > len(self.history[first])
                kind = "placement" if is_longer else "retreat"
                shown += 1
            assert numbers(account.value) == [shown, summarized, shown + summarized], account.value
            layouts = self.history[first : shown + summarized + 1]
            shots.append(Shot(kind, *account.span, headline.value, detail.value, first, layouts))

        assert shots[-1].kind == "ending" and shown + summarized == len(self.history) - 1
        return shots

    def options(self, layout):
        return options(self.patches, self.columns, layout)

    def fabric(self, element):
        return self.fabrics[numbers(element.get("fill"))[0]]


def side_toward(x, y):
    return max(DIRECTIONS, key=lambda side: DIRECTIONS[side][0] * x + DIRECTIONS[side][1] * y)


def check_patches(film):
    """Each patch is drawn with the fabrics that were listed for it, on the right sides."""
    for patch, sides in enumerate(film.patches):
        drawn = {}
        for triangle in film.by_id[f"patch{patch}"][:4]:
            xs, ys = zip(*picture.points(triangle.get("d")))
            drawn[side_toward(sum(xs), sum(ys))] = film.fabric(triangle)
        assert drawn == dict(enumerate(sides))


def check_timing(film):
    """The shots share out the whole running time, and nothing happens after it."""
    total, beats, now = sum(BEATS[shot.kind] for shot in film.shots), 0, 0
    for shot in film.shots:
        assert shot.begin == now < shot.end
        assert abs(shot.begin - film.length * beats / total) < 1, shot
        beats, now = beats + BEATS[shot.kind], shot.end
    assert ("faster than --pace" in film.report) == (film.length < 1000 * total), film.report

    # The timeline's marker moves for the whole time. All else has come to rest by the ending.
    [marker] = [box for box in only(film.shapes, "box") if box.moves]
    assert [move[1:3] for move in marker.moves] == [(0, film.length)]
    rest = film.shots[-1].begin
    for shape in film.shapes:
        assert shape.begin <= rest and (shape.end <= rest or shape.end == FOREVER)
        assert shape is marker or all(move[2] <= rest for move in shape.moves)


def check_captions(film):
    for shot in film.shots:
        if shot.kind == "retreat":
            clashes = list(film.options(shot.before).values())
            assert numbers(shot.headline)[0] == len(shot.before) + 1, shot
            assert shot.headline.startswith("Nothing fits") == all(clashes), shot
            counts = [clashes.count(sides) for sides in ({TOP}, {LEFT}, {TOP, LEFT})]
            assert numbers(shot.detail.partition(":")[2]) == [count for count in counts if count], shot
    assert film.shots[-1].headline.startswith(film.ending), film.shots[-1]


def check_quilt(film):
    for shot in film.shots:
        resting = [patch for patch in only(on_screen(film.quilt, shot.middle), "patch") if patch.moves]
        resting.sort(key=lambda patch: (patch.y, patch.x))
        assert [patch.value for patch in resting] == max(shot.before, shot.after, key=len), shot


def check_tray(film):
    slots = {patch.value: patch.at for patch in only(film.tray, "patch")}
    for shot in film.shots[:-1]:
        crosses = {choice: set() for choice in slots}
        for cross in only(on_screen(film.tray, shot.middle), "cross")[1:]:  # The first is in the key.
            choice = min(slots, key=lambda each: math.dist(slots[each], cross.at))
            crosses[choice].add(side_toward(cross.x - slots[choice][0], cross.y - slots[choice][1]))
        real = film.options(shot.before)
        assert {choice: crosses[choice] for choice in real} == real, shot


def example(name):
    lines = (pathlib.Path(__file__).parent.parent / "examples" / name).read_text().splitlines()
    return [sides for sides in (tuple(line.partition("#")[0].split()) for line in lines) if sides]


def films():
    rng, endings = random.Random(1), set()
    for _ in range(40):
        columns, rows = rng.randint(1, 3), rng.randint(1, 3)
        patches = [
            tuple(rng.choices(["red", "navy", "<gold>"], [5, 1, 1], k=4))
            for _ in range(columns * rows + rng.randint(0, 1))
        ]
        film = Film(patches, columns, rows, rng.choice([0, 7, 3000, 3000]), rng.choice([2, 60]))
        endings.add(film.ending)
        yield film
    assert endings == {"Finished", "No layout exists", "Undecided"}, endings

    # These are the examples in README.md.
    for film, ending in [
        (Film(example("sampler.txt"), 3, 3, 100_000, 90), "Finished"),
        (Film(example("impossible.txt"), 3, 2, 100_000, 90), "No layout exists"),
        (Film(example("sampler.txt"), 3, 3, 500, 90), "Undecided"),
    ]:
        assert film.ending == ending
        yield film


def main():
    for film in films():
        check_patches(film)
        check_timing(film)
        check_captions(film)
        check_quilt(film)
        check_tray(film)


main()
