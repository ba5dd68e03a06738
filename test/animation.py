#!/usr/bin/env python3
"""Plays the SVG that the built program writes, and compares what's on screen in each shot with a
search of its own."""
import math
import os
import random
import re
import subprocess
import xml.etree.ElementTree as ET

SVG = "{http://www.w3.org/2000/svg}"
TOP, RIGHT, BOTTOM, LEFT = range(4)


def turned(sides, turn):
    return tuple(sides[(side - turn) % 4] for side in range(4))


def options(patches, columns, layout):
    """Maps each option for the next square to the sides on which it clashes."""
    faces = [turned(patches[patch], turn) for patch, turn in layout]
    square, found = len(layout), {}
    for patch in sorted(set(range(len(patches))) - {patch for patch, _ in layout}):
        for turn in range(4):
            face = turned(patches[patch], turn)
            if any(face == turned(patches[patch], earlier) for earlier in range(turn)):
                continue
            found[patch, turn] = set()
            if square >= columns and faces[square - columns][BOTTOM] == face[TOP]:
                found[patch, turn].add(TOP)
            if square % columns and faces[square - 1][RIGHT] == face[LEFT]:
                found[patch, turn].add(LEFT)
    return found


def search(patches, columns, rows, limit):
    """Returns how the search ends, and the layout after each number of steps."""
    history = [[]]

    def fill(layout):
        if len(layout) == columns * rows or len(history) > limit + 1:
            return True
        for choice, clashes in options(patches, columns, layout).items():
            if not clashes:
                history.append(layout + [choice])
                if fill(history[-1]):
                    return True
                history.append(layout)
        return False

    ending = "Finished" if fill([]) else "No layout exists"
    return ("Undecided" if len(history) > limit + 1 else ending), history[: limit + 1]


def interval(element):
    return int(element.get("begin")[:-2]), int(element.get("end")[:-2])


def on_screen(element, ms):
    """Yields the elements that are displayed at a time, or with no animation if it's None."""
    display = element.get("display")
    for change in element.findall(SVG + "set"):
        begin, end = interval(change)
        if ms is not None and begin <= ms < end:
            display = change.get("to")
    if display != "none" and element.tag != SVG + "defs":
        yield element
        for child in element:
            yield from on_screen(child, ms)


def numbers(text):
    return [int(digits.replace(",", "")) for digits in re.findall(r"\d[\d,]*", text)]


def transform(element, kind):
    arguments = re.search(kind + r"\((.*?)\)", element.get("transform"))[1]
    return [float(number) for number in arguments.split()]


def choice_of(use, rotated):
    return numbers(use.get("href"))[0], int(transform(rotated, "rotate")[0]) // 90


def quilt(frame):
    """The patches that rest on the quilt, in reading order."""
    placed = []
    for moved in frame:
        use = moved.find(f"{SVG}g/{SVG}g/{SVG}use")
        if use is not None and moved.get("transform", "").startswith("translate"):
            x, y = transform(moved, "translate")
            placed.append((y, x, choice_of(use, moved.find(SVG + "g"))))
    return [choice for _, _, choice in sorted(placed)]


def crossed_out(root, frame):
    """Maps each option in the tray to the sides that have a cross."""
    tray = {choice_of(use, use): transform(use, "translate") for use in root.findall(SVG + "use")}
    sides = {choice: set() for choice in tray}
    for use in frame:
        if use.get("href", "").startswith("#crosses"):
            for cross in root.find(f".//*[@id='{use.get('href')[1:]}']"):
                at = transform(cross, "translate")
                choice = min(tray, key=lambda each: math.dist(tray[each], at))
                sides[choice].add(TOP if at[1] < tray[choice][1] else LEFT)
    return sides


def check_retreat(headline, detail, square, real):
    clashes = list(real.values())
    assert numbers(headline)[0] == square + 1, headline
    assert headline.startswith("Nothing fits") == all(clashes), headline
    counts = [clashes.count(sides) for sides in ({TOP}, {LEFT}, {TOP, LEFT})]
    assert numbers(detail.partition(":")[2]) == [count for count in counts if count], detail


def check(patches, columns, rows, limit, seconds):
    arguments = f"- --grid {columns}x{rows} --limit {limit} --time {seconds}s".split()
    listing = "".join(" ".join(sides) + "\n" for sides in patches).encode()
    run = subprocess.run([os.environ["PROGRAM"], *arguments], input=listing, capture_output=True)
    assert run.returncode == 0, run.stderr
    root = ET.fromstring(run.stdout)
    ending, history = search(patches, columns, rows, limit)

    # Each patch is drawn with the fabrics that were listed for it.
    names = list(dict.fromkeys(name for sides in patches for name in sides))
    for patch, sides in enumerate(patches):
        triangles = root.find(f".//*[@id='patch{patch}']")[:4]
        assert tuple(names[numbers(each.get("fill"))[0]] for each in triangles) == sides

    shots = [group for group in root if " shown + " in "".join(group.itertext())]
    now = shown = summarized = 0
    for shot in shots[:-1]:
        headline, detail, account = [text.text for text in shot.findall(SVG + "text")]
        begin, end = interval(shot.find(SVG + "set"))
        assert begin == now < end
        now, before = end, history[shown + summarized]
        if headline.startswith("Fast forward"):
            summarized += numbers(headline)[0]
        elif shot is not shots[0]:
            shown += 1
        assert numbers(account) == [shown, summarized, shown + summarized], account

        frame = list(on_screen(root, (begin + end) // 2))
        assert quilt(frame) == max(before, history[shown + summarized], key=len), headline
        real, crosses = options(patches, columns, before), crossed_out(root, frame)
        assert {choice: crosses[choice] for choice in real} == real, headline
        if len(history[shown + summarized]) < len(before):
            check_retreat(headline, detail, len(before), real)

    headline, _, account = [text.text for text in shots[-1].findall(SVG + "text")]
    assert headline.startswith(ending), headline
    assert numbers(account) == [shown, summarized, len(history) - 1], account
    assert shown + summarized == len(history) - 1
    assert interval(shots[-1].find(SVG + "set")) == (0, now) and now < 1000 * seconds

    # The last frame holds, and is what a viewer without animation shows.
    last_frame = list(on_screen(root, 1000 * seconds))
    assert last_frame == list(on_screen(root, None))
    assert quilt(last_frame) == history[-1]
    return ending


def main():
    rng = random.Random(1)
    endings = set()
    for _ in range(40):
        columns, rows = rng.randint(1, 3), rng.randint(1, 3)
        patches = [
            tuple(rng.choices(["red", "navy", "<gold>"], [5, 1, 1], k=4))
            for _ in range(columns * rows + rng.randint(0, 1))
        ]
        endings.add(check(patches, columns, rows, rng.choice([0, 7, 3000, 3000]), rng.choice([2, 60])))
    assert endings == {"Finished", "No layout exists", "Undecided"}, endings


main()
