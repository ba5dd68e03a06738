#!/usr/bin/env python3
"""Plays the SVG that the built program writes, and compares what's on screen in each shot with a
search of its own."""
import collections
import itertools
import math
import random
import re

import model
import picture
from film import Film, blame, letter, name
from model import BOTTOM, LEFT, RIGHT, TOP
from picture import FOREVER, near, nearest, numbers, on_screen, only
from program import example

# How long each kind of shot lasts, compared with a placement.
BEATS = {"opening": 2, "placement": 1, "retreat": 2, "summary": 3, "ending": 3}

# The way to each side of a square, where y goes down the page.
DIRECTIONS = {TOP: (0, -1), RIGHT: (1, 0), BOTTOM: (0, 1), LEFT: (-1, 0)}

# The rarer cases that the checks have met. The puzzles have to reach all of them.
seen = set()
CASES = {
    "retreat: nothing fits",
    "retreat: all tried",
    "retreat: clash on both sides",
    "summary: one branch",
    "summary: several branches",
    "summary: one snag",
    "summary: several snags",
    "summary: a tie",
    "summary: other fabrics on the same square",
    "summary: stuck more often on another square",
    "summary: a share with a comma",
    "summary: an innocent neighbor",
    "quilt: an innocent neighbor",
    "quilt: several glimpses",
    "tree: a number with a comma",
    "tree: folded, Finished",
    "tree: folded, Undecided",
    "tree: folded, at 13 squares",
    "tree: folded, a trunk of 2",
    "tree: folded, a summary just after the trunk",
    "tree: whole, at 12 squares",
    "tree: whole, a trunk of 1",
    "tree: whole, no retreat",
}


def side_toward(x, y):
    return max(DIRECTIONS, key=lambda side: DIRECTIONS[side][0] * x + DIRECTIONS[side][1] * y)


def check_patches(film):
    """Each patch is drawn with the fabrics that were listed for it, on the right sides."""
    for patch, sides in enumerate(film.patches):
        drawn = {}
        for triangle in film.by_id[f"patch{patch}"][:4]:
            xs, ys = zip(*picture.points(triangle.get("d")))
            drawn[side_toward(sum(xs), sum(ys))] = film.fabric(triangle)
        assert drawn == dict(enumerate(sides))


def check_letters(page):
    """No text anywhere is turned, and each patch has its own letter, which comes and goes and
    travels with it. An arrowhead points out from the button, to show how the patch is turned."""
    for at, shape in enumerate(page.shapes):
        for text in only([shape, *shape.parts], "text"):
            assert text.degrees == 0 and all(move[0] != "rotate" for move in text.moves), text.value
        if shape.kind == "patch":
            button, label = page.shapes[at + 1 : at + 3]
            assert label.value == letter(shape.value) and near(button.at, shape.at)
            assert math.dist(label.at, button.at) < button.scale * button.size("width") / 2
            assert label.span == button.span == shape.span
            assert label.moves == tuple(move for move in shape.moves if move[0] != "rotate")

            tip = shape.parts[-1]
            assert side_toward(tip.x - shape.x, tip.y - shape.y) == shape.value[1]
            assert math.dist(tip.at, shape.at) > button.scale * button.size("width") / 2


def check_nothing_is_turned(shapes):
    """No patch is turned anywhere, at rest or in flight, and no words tell of one that is."""
    for shape in shapes:
        assert shape.kind != "patch" or shape.degrees == 0, shape.value
        assert all(move[0] != "rotate" for move in shape.moves), shape.value
    for text in only(shapes, "text"):
        assert not re.search("turned|each turn", f"{text.value} {text.tip}"), text.value


def check_fabrics(film):
    """The legend names each fabric beside its swatch, and red and navy look it."""
    looks = set()
    for index, fabric in enumerate(film.fabrics):
        [at] = [at for at, shape in enumerate(film.shapes) if shape.value == fabric]
        swatch, label = film.shapes[at - 1 : at + 1]
        assert film.fabric(swatch.element) == fabric and 0 < label.x - swatch.x < 28

        ground, thread = film.by_id[f"fabric{index}"]
        red, green, blue = bytes.fromhex(ground.get("fill")[1:])
        assert {"red": red > 2 * max(green, blue), "navy": blue > max(red, green)}.get(fabric, True)
        looks.add((ground.get("fill"), thread.get("d")))
    assert len(looks) == len(film.fabrics)


def check_timing(film):
    """The shots share out the whole running time, and nothing happens after it."""
    total, beats, now = sum(BEATS[shot.kind] for shot in film.shots), 0, 0
    for shot in film.shots:
        assert shot.begin == now < shot.end
        assert abs(shot.begin - film.length * beats / total) < 1, shot
        beats, now = beats + BEATS[shot.kind], shot.end
    assert ("faster than --pace" in film.report) == (film.length < 1000 * total), film.report

    # The timeline's marker moves for the whole time. All else has come to rest by the ending.
    [marker] = [box for box in only(film.shapes, "box") if box.moves and box not in film.buttons]
    assert [move[1:3] for move in marker.moves] == [(0, film.length)]
    rest = film.shots[-1].begin
    for shape in film.shapes:
        assert shape.begin <= rest and (shape.end <= rest or shape.end == FOREVER)
        assert shape is marker or all(move[2] <= rest for move in shape.moves)


def check_timeline(film):
    """Each shot has a stripe where the marker is as it begins, in its caption's color. Placements,
    retreats and summaries each have a color of their own."""
    [marker] = [box for box in only(film.shapes, "box") if box.moves and box not in film.buttons]
    [(_, _, _, (offset, _), _)] = marker.moves
    stripes = [box for box in only(film.shapes, "box") if box.y == marker.y and box is not marker]
    texts = {(text.value, text.span): text for text in only(film.shapes, "text")}
    assert len(stripes) == len(film.shots)

    colors = collections.defaultdict(set)
    for stripe, shot in zip(stripes, film.shots):
        start, end = (marker.x + offset * (1 - ms / film.length) for ms in (shot.begin, shot.end))
        assert abs(stripe.size("x") - start) < 1 and stripe.size("width") < end - start, shot
        color = stripe.element.get("fill")
        assert color == texts[shot.headline, (shot.begin, shot.end)].element.get("fill"), shot
        colors[shot.kind].add(color)

    used = [color for kind in ("placement", "retreat", "summary") for color in colors[kind]]
    assert len(set(used)) == len(used) and all(len(each) <= 1 for each in colors.values()), colors


def check_placement_caption(film, shot):
    assert shot.headline == f"Place {name(shot.after[-1])} on square {len(shot.after)}.", shot
    total, fit = len(film.options(shot.before)), film.fit_count(shot.before)
    ruled_out = [total - fit, total] if fit < total else []
    attempt = [len(film.tried(shot)) + 1, fit] if fit > 1 else []
    assert numbers(shot.detail) == ruled_out + attempt, shot


def check_retreat_caption(film, shot):
    fit, culprits = film.fit_count(shot.before), film.culprits(shot.before)
    assert numbers(shot.headline) == [len(shot.before) + 1], shot
    assert shot.headline.endswith(f"take back {letter(shot.before[-1])}."), shot
    assert shot.headline.startswith("Nothing fits") == (fit == 0), shot
    opening = {0: "Every option clashes", 1: "The only option", 2: "Both options"}
    assert shot.detail.startswith(opening.get(fit, f"All {fit} options")), shot

    clashes, parts = list(film.options(shot.before).values()), []
    for side, fabric in culprits.items():
        if {side} in clashes:
            parts.append(f"{clashes.count({side})} with the {blame({side: fabric})}")
    if {TOP, LEFT} in clashes:
        both = "both" if len(parts) == 2 else f"both {blame(culprits)}"
        parts.append(f"{clashes.count({TOP, LEFT})} with {both}")
        seen.add("retreat: clash on both sides")
    assert shot.detail.partition(": ")[2].rstrip(".") == ", ".join(parts), shot
    seen.add("retreat: all tried" if fit else "retreat: nothing fits")


def named_snag(shot):
    square, culprits = re.search(r"at square (\d+) because of (.*?)\.", shot.detail).groups()
    return int(square) - 1, culprits


def counted(count, noun):
    return f"{count:,} {noun}" + ("" if count == 1 else "s")


def check_summary_caption(film, shot):
    """Every word is accounted for, so a summary can say nothing that isn't checked against its steps."""
    square, steps = len(shot.before), counted(len(shot.layouts) - 1, "step")
    assert shot.after == shot.before and all(len(layout) >= square for layout in shot.layouts), shot
    if len(shot.branches) == 1:
        branches = f"{name(shot.branches[0])} on square {square + 1} is a dead end"
    else:
        branches = f"{len(shot.branches)} options for square {square + 1} are dead ends"
    assert shot.headline == f"Fast forward {steps}: {branches}.", shot

    snags, snag = film.snags(shot), named_snag(shot)
    assert snags[snag] == max(snags.values()), (shot, snags)
    nothing_fit = sum(snags.values())
    share = f"{snags[snag]:,} of them " if len(snags) > 1 else ""
    detail = f"Nothing fit {counted(nothing_fit, 'time')}, {share}at square {snag[0] + 1} because of {snag[1]}."
    if others := len(shot.retreats) - nothing_fit:
        detail += f" {counted(others, 'more retreat')} had nothing left to try."
    assert shot.detail == detail, (shot.detail, snags)

    by_square = collections.Counter(at for at, _ in snags.elements())
    cases = {
        "a tie": list(snags.values()).count(snags[snag]) > 1,
        "other fabrics on the same square": by_square[snag[0]] > snags[snag],
        "stuck more often on another square": by_square[snag[0]] < max(by_square.values()),
        "a share with a comma": "," in share,
    }
    seen.update(f"summary: {case}" for case, is_met in cases.items() if is_met)
    seen.add("summary: one branch" if len(shot.branches) == 1 else "summary: several branches")
    seen.add("summary: one snag" if len(snags) == 1 else "summary: several snags")
    if snag[0] > film.columns and snag[0] % film.columns and " and " not in snag[1]:
        seen.add("summary: an innocent neighbor")


def check_captions(film):
    for shot in film.shots:
        if shot.kind == "placement":
            check_placement_caption(film, shot)
        elif shot.kind == "retreat":
            check_retreat_caption(film, shot)
        elif shot.kind == "summary":
            check_summary_caption(film, shot)

    last = film.shots[-1]
    assert last.headline.startswith(film.ending), last
    assert numbers(last.headline + last.detail)[-1] == len(film.history) - 1, last
    assert film.report.startswith(f"{last.headline} {last.detail}\n"), film.report
    words = " ".join(f"{text.value} {text.tip}" for text in only(film.shapes, "text"))
    assert ("No layout" in words) == film.ending.startswith("No layout exists")
    assert ("No layout exists." in words) == (film.ending == "No layout exists")


def quilt_squares(film):
    """Returns the empty squares, which have to be numbered in reading order and to touch."""
    fixed = [shape for shape in film.quilt if shape.span == (0, FOREVER)]
    squares, labels = only(fixed, "box")[1:], only(fixed, "text")
    assert len(squares) == len(labels) == film.columns * film.rows
    first, side = squares[0], squares[0].size("width")
    for at, (square, label) in enumerate(zip(squares, labels)):
        row, column = divmod(at, film.columns)
        assert near(square.at, (first.x + column * side, first.y + row * side))
        assert square.holds(label.at) and label.value == str(at + 1)
    return squares


def check_stays(film):
    """A patch flies from the tray to its square, and stays until the shot that takes it back."""
    squares, stays = quilt_squares(film), list(film.stays())
    slots = {patch.value: patch.at for patch in only(film.tray, "patch")}
    patches = [patch for patch in only(film.quilt, "patch") if patch.moves]
    assert len(patches) == len(stays)
    for patch, (placed, removed) in zip(patches, stays):
        assert patch.value == placed.after[-1] and near(patch.at, squares[len(placed.before)].at), placed
        assert patch.span == (placed.begin, removed.end if removed else FOREVER), placed
        assert abs(100 * patch.scale - squares[0].size("width")) < 0.05, placed

        # It leaves the tray as it was listed, and turns on the way.
        turns = [move[3:] for move in patch.moves if move[0] == "rotate"]
        there_and_back = [([0], [patch.degrees]), ([patch.degrees], [0])]
        assert turns == (there_and_back[: 2 if removed else 1] if patch.degrees else []), placed

        home = slots[patch.value[0], 0]
        trips = [(placed, home, patch.at)] + ([(removed, patch.at, home)] if removed else [])
        flights = [move[1:] for move in patch.moves if move[0] == "translate"]
        assert len(flights) == len(trips), placed
        for (begin, end, start, finish), (shot, origin, target) in zip(flights, trips):
            assert shot.begin <= begin < end <= shot.end, shot
            assert near(start, origin) and near(finish, target), shot


def check_quilt_is_legal(film):
    """At no instant is a patch on the quilt twice, or do matching fabrics touch. This counts the
    faded patches too, and goes by where they're drawn and not by the model's search."""
    patches, side = only(film.quilt, "patch"), quilt_squares(film)[0].size("width")
    for ms in {patch.begin for patch in patches}:
        faces = {patch: film.face(patch.value) for patch in on_screen(patches, ms)}
        assert len({patch.value[0] for patch in faces}) == len(faces), ms
        for one, other in itertools.permutations(faces, 2):
            assert not near(one.at, other.at), ms
            if near((one.x + side, one.y), other.at):
                assert faces[one][RIGHT] != faces[other][LEFT], ms
            if near((one.x, one.y + side), other.at):
                assert faces[one][BOTTOM] != faces[other][TOP], ms


def check_marked_square(film, marks, square, culprits, words):
    """Only `square` is outlined and labeled, and only its culprits' seams are crossed."""
    outlines = [box for box in only(marks, "box") if box.element.get("fill") == "none"]
    assert [near(box.at, square.at) for box in outlines] == [True]
    assert [text.value for text in only(marks, "text") if square.holds(text.at)] == words
    assert len(only(marks, "text")) == len(words)

    half, crosses, strips = square.size("width") / 2, only(marks, "cross"), only(marks, "path")
    assert len(crosses) == len(strips) == len(culprits)
    for cross, strip, (side, fabric) in zip(crosses, strips, culprits.items()):
        x, y = DIRECTIONS[side]
        assert near(cross.at, (square.x + x * half, square.y + y * half))
        assert near(strip.at, square.at) and film.fabric(strip.element) == fabric
        assert all(y < 0 for _, y in strip.value) and strip.degrees % 360 == 90 * side


def check_fast_forward(film, shot, marks):
    """The faded patches are real attempts, in order, and the last is where the caption says that
    the search got stuck."""
    squares, layouts = quilt_squares(film), []
    for ms in sorted({mark.begin for mark in marks}):
        faded = only(on_screen(marks, ms), "patch")
        assert all(near(patch.at, squares[len(shot.before) + at].at) for at, patch in enumerate(faded))
        layouts.append(shot.before + [patch.value for patch in faded])

    *glimpses, stuck = layouts
    attempts = iter(shot.layouts)
    assert all(glimpse in attempts for glimpse in glimpses), shot
    if len(glimpses) > 1:
        seen.add("quilt: several glimpses")

    snag, culprits = named_snag(shot), film.culprits(stuck)
    assert stuck in shot.retreats and film.fit_count(stuck) == 0, shot
    assert (len(stuck), blame(culprits)) == snag, shot
    words = [f"stuck ×{film.snags(shot)[snag]:,}"]
    check_marked_square(film, on_screen(marks, shot.end - 1), squares[len(stuck)], culprits, words)


def check_quilt_marks(film):
    squares = quilt_squares(film)
    unclaimed = {shape for shape in film.quilt if not shape.moves and shape.span != (0, FOREVER)}
    unclaimed -= film.buttons
    for shot in film.shots:
        marks = [shape for shape in film.quilt if shape in unclaimed and shot.covers(shape)]
        unclaimed -= set(marks)
        if shot.kind == "summary":
            check_fast_forward(film, shot, marks)
            continue

        # The marks are up from the start of the shot until past its middle, and none is a patch.
        assert all(mark.begin == shot.begin and mark.end > shot.middle for mark in marks), shot
        assert not only(marks, "patch"), shot
        square = len(shot.before)
        if shot.kind == "placement":
            check_marked_square(film, marks, squares[square], {}, [])
        elif shot.kind == "retreat":
            fit, culprits = film.fit_count(shot.before), film.culprits(shot.before)
            words = [f"{fit} tried" if fit else "nothing fits"]
            check_marked_square(film, marks, squares[square], culprits, words)
            if culprits != model.neighbors(film.patches, film.columns, shot.before):
                seen.add("quilt: an innocent neighbor")
        elif shot.kind == "ending" and film.ending == "Undecided":
            check_marked_square(film, marks, squares[square], {}, ["undecided"])
        else:
            assert not marks, shot
    assert not unclaimed


def check_key(shapes, meanings):
    """Each badge in a panel's key is just to the left of what it means, which is always shown."""
    for words, kind in meanings.items():
        [label] = [text for text in shapes if text.value == words]
        assert label.span == (0, FOREVER), words
        assert nearest(only(shapes, "cross", "u-turn"), label.at).kind == kind


def check_tray_marks(film, shot, slots, marks):
    def slot_of(mark):
        return min(slots, key=lambda choice: math.dist(slots[choice], mark.at))

    [heading] = only(marks, "text")
    if shot.kind == "opening" or shot.headline.startswith("Finished"):
        assert marks == [heading] and heading.value.startswith("The patches"), shot
        return
    assert heading.value == f"Options for square {len(shot.before) + 1}", shot

    real, crosses = film.options(shot.before), collections.defaultdict(set)
    for cross in only(marks, "cross"):
        x, y = slots[slot_of(cross)]
        crosses[slot_of(cross)].add(side_toward(cross.x - x, cross.y - y))
    assert {choice: crosses[choice] for choice in real} == real, shot

    tried = film.tried(shot)
    assert [slot_of(badge) for badge in only(marks, "u-turn")] == tried, shot
    rings = [box for box in only(marks, "box") if box.element.get("fill") == "none"]
    assert [slot_of(ring) for ring in rings] == shot.branches, shot
    dimmed = {slot_of(box) for box in only(marks, "box") if box not in rings}
    assert dimmed & set(real) == {choice for choice in real if real[choice]} | set(tried), shot


def check_tray(film):
    key = {"clashes on this side": "cross", "already tried, and led to a dead end": "u-turn"}
    check_key(film.tray, key)
    slots = {patch.value: patch.at for patch in only(film.tray, "patch")}
    assert list(slots) == list(film.options([]))
    for choice, at in slots.items():
        assert nearest(only(film.tray, "text"), at).value == letter(choice)

    # A cover hides one patch's turns, from when it has been placed until it's back. The covers are
    # in front of everything else.
    changing, stays = [shape for shape in film.tray if shape.span != (0, FOREVER)], list(film.stays())
    split = len(changing) - 2 * len(stays)
    marks, covers = changing[:split], changing[split:]
    assert covers == film.tray[len(film.tray) - len(covers) :]
    for box, label, (placed, removed) in zip(covers[::2], covers[1::2], stays):
        choice = placed.after[-1]
        assert label.value == f"{letter(choice)} is on square {len(placed.after)}" and box.holds(label.at)
        assert box.span == label.span == (placed.end, removed.end if removed else FOREVER), placed
        assert all(box.holds(at) == (patch == choice[0]) for (patch, _), at in slots.items()), placed

    assert {mark.span for mark in marks} == {(shot.begin, shot.end) for shot in film.shots}
    for shot in film.shots:
        check_tray_marks(film, shot, slots, on_screen(marks, shot.begin))


def folded_squares(film):
    """How many squares have to share the row below the start, or 0 if each has its own."""
    squares, trunk = film.columns * film.rows, model.trunk(film.history)
    retreats = len(film.history) - 1 > len(film.history[-1])
    cases = {
        (True, True, True): {
            f"folded, {film.ending}": True,
            "folded, at 13 squares": squares == 13,
            "folded, a trunk of 2": trunk == 2,
            "folded, a summary just after the trunk": film.shots[trunk + 1].kind == "summary",
        },
        (False, True, True): {"whole, at 12 squares": squares == 12},
        (True, False, True): {"whole, no retreat": True},
        (True, True, False): {"whole, a trunk of 1": trunk == 1},
    }
    conditions = squares > 12, retreats, trunk >= 2
    seen.update(f"tree: {case}" for case, is_met in cases.get(conditions, {}).items() if is_met)
    return trunk if all(conditions) else 0


def tree_rows(film, folded):
    """Returns how far down the start and each square are. Their rows are labeled, and share the
    panel's height."""
    rows = sorted(box.y - 0.5 for box in only(film.tree, "box") if box.size("height") == 1)
    names = ["start"] + ([f"squares 1–{folded}"] if folded else [])
    names += [f"square {at + 1}" for at in range(folded, film.columns * film.rows)]
    labels = {text.value: row_at(rows, text.y) for text in film.tree if text.value in names}
    assert len(rows) == len(names) and labels == {words: row for row, words in enumerate(names)}
    assert all(abs(below - above - 388 / len(rows)) < 0.05 for above, below in zip(rows, rows[1:]))
    return rows[:1] + rows[1:2] * max(folded - 1, 0) + rows[1:]


def row_at(rows, y):
    return min(range(len(rows)), key=lambda row: abs(rows[row] - y))


def check_patch_node(film, shot, removed, parts, center):
    """The node has its patch, a ring while it's placed or taken back, and then a badge for why."""
    [patch], [label] = only(parts, "patch"), only(parts, "text")
    assert patch.value == shot.after[-1] and label.value == letter(patch.value), shot
    assert patch.span == label.span == (shot.begin, FOREVER) and near(patch.at, center), shot
    rings = [box for box in only(parts, "box") if box.element.get("fill") == "none"]
    assert [ring.span for ring in rings] == [(each.begin, each.end) for each in (shot, removed) if each]

    # The first box is the button, and any other that stays dims the patch.
    veils = [box.span for box in only(parts, "box")[1:] if box not in rings]
    badges = [(badge.kind, badge.span) for badge in only(parts, "cross", "u-turn")]
    if removed:
        kind = "u-turn" if film.fit_count(removed.before) else "cross"
        assert (badges, veils) == ([(kind, (removed.begin, FOREVER))], [(removed.end, FOREVER)]), shot
    else:
        assert not badges and not veils, shot


def check_triangle(shot, parts, rows):
    """It reaches down to the furthest square that was filled, and has its steps written under it."""
    (triangle, highlight), [label] = only(parts, "path"), only(parts, "text")
    assert triangle.span == label.span == (shot.begin, FOREVER), shot
    assert highlight.value == triangle.value and highlight.span == (shot.begin, shot.end), shot
    base = triangle.value[-1][1]
    assert row_at(rows, base) == max(len(layout) for layout in shot.layouts), shot
    assert label.value == f"{len(shot.layouts) - 1:,}" and label.y > base, shot
    if "," in label.value:
        seen.add("tree: a number with a comma")


def check_trunk(film, shots, nodes, y):
    """The folded row grows by a cell as each of its squares is filled, along a track, which
    this returns."""
    cells = [parts[0] for parts in nodes]
    for shot, (cell, *others) in zip(shots, nodes):
        assert shot.kind == "placement" and cell.kind == "box" and near(cell.at, (cell.x, y)), shot
        assert cell.span == (shot.begin, FOREVER) and cell.tip == f"{shot.headline} {shot.detail}", shot
        assert [ring.span for ring in others] == [(shot.begin, shot.end)], shot
    assert all(right.x - left.x >= left.size("width") for left, right in zip(cells, cells[1:]))

    # The first two boxes are the page and the panel.
    fixed = [box for box in only(film.tree, "box")[2:] if box.span == (0, FOREVER)]
    [track] = [box for box in fixed if box.size("height") > 1 and box.holds(cells[0].at)]
    assert track.holds(cells[-1].at)
    return track


def check_tree(film):
    check_key(film.tree, {"nothing fit next": "cross", "all below failed": "u-turn"})
    folded = folded_squares(film)
    rows = tree_rows(film, folded)

    # The first of a node's parts appears with the node.
    nodes = list(film.nodes)
    makers = [shot for shot in film.shots if shot.kind in ("opening", "placement", "summary")]
    makers += film.shots[-1:] if film.ending == "Undecided" else []
    assert len(nodes) == len(makers)

    # `centers` is by the layout that a node stands for, and `last_x` by the row.
    centers, last_x, edges = {}, {}, []
    removals = {shot.begin: removed for shot, removed in film.stays()}

    # One line comes down from the start to the folded row, and the rest go on from where it ends.
    if folded:
        trunk, x = makers[1 : folded + 1], nodes[0][0].x
        track = check_trunk(film, trunk, nodes[1 : folded + 1], rows[1])
        assert track.holds((x, rows[1]))
        centers[tuple(trunk[-1].after)] = x, rows[1]
        for is_thick in (False, True):
            edges.append(((x, rows[0]), (x, rows[1]), is_thick, (trunk[0].begin, FOREVER)))
        del makers[1 : folded + 1], nodes[1 : folded + 1]

    for shot, parts in zip(makers, nodes):
        depth = 0 if shot.kind == "opening" else len(shot.before) + 1
        center, removed = (parts[0].x, rows[depth]), removals.get(shot.begin)
        assert parts[0].span == (shot.begin, FOREVER) and row_at(rows, parts[0].y) == depth, shot
        assert all(part.begin >= shot.begin and abs(part.x - center[0]) < 24 for part in parts), shot
        assert center[0] > last_x.get(depth, 0), shot
        last_x[depth] = center[0]

        told = removed or shot
        assert {part.tip for part in parts} == {f"{told.headline} {told.detail}"}, shot
        if shot.kind == "placement":
            check_patch_node(film, shot, removed, parts, center)
        elif shot.kind == "summary":
            check_triangle(shot, parts, rows)
        else:
            assert [text.value for text in only(parts, "text")] == ["?" if depth else None], shot

        # A thin line joins it to its parent for good, and a thick one while it's on the quilt.
        if depth > 0:
            edges.append((centers[tuple(shot.before)], center, False, (shot.begin, FOREVER)))
        if shot.kind == "placement":
            edges.append((*edges[-1][:2], True, (shot.begin, removed.end if removed else FOREVER)))
        if shot.kind in ("opening", "placement"):
            centers[tuple(shot.after)] = center

    lines = [path for path in only(film.tree, "path") if path.element.get("fill") == "none"]
    assert len(lines) == len(edges)
    for line, (parent, child, is_thick, span) in zip(lines, edges):
        assert near(line.value[0], parent) and near(line.value[1], child) and line.span == span, span
        assert (line.size("stroke-width") > lines[0].size("stroke-width")) == is_thick, span


def stuck_early(trunk, squares):
    """A strip where only red patches are left after the trunk, stopped while it's trying them."""
    patches = [("navy", "gold") * 2, ("navy",) * 4][:trunk] + [("red",) * 4] * (squares - trunk)
    return Film(patches, squares, 1, 8, 60)


def films():
    rng, endings = random.Random(1), set()
    for _ in range(40):
        columns, rows = rng.randint(1, 3), rng.randint(1, 3)
        patches = [
            tuple(rng.choices(["red", "navy", "<gold>"], [5, 1, 1], k=4))
            for _ in range(columns * rows + rng.randint(0, 1))
        ]
        film = Film(patches, columns, rows, rng.choice([0, 7, 3000, 3000]), rng.choice([2, 60]))
        endings.add(film.ending)
        yield film
    assert endings == {"Finished", "No layout exists", "Undecided"}, endings

    # These are around the size at which the tree's trunk is folded.
    for _ in range(30):
        columns, rows = rng.choice([(4, 3), (13, 1), (7, 2), (4, 4), (4, 5)])
        weights = [rng.choice([1, 2, 3, 5]), 1, 1]
        patches = [
            tuple(rng.choices(["red", "navy", "gold"], weights, k=4)) for _ in range(columns * rows)
        ]
        yield Film(patches, columns, rows, rng.choice([25, 300]), rng.choice([2, 60]))
    yield stuck_early(1, 13)
    yield stuck_early(2, 13)

    endings = set()
    for _ in range(30):
        columns, rows = rng.choice([(2, 1), (1, 3), (2, 2), (3, 2), (3, 3), (4, 4)])
        patches = [
            tuple(rng.choices(["red", "navy", "gold"], [2, 1, 1], k=4))
            for _ in range(columns * rows + rng.randint(0, 1))
        ]
        limit, seconds = rng.choice([7, 3000, 3000]), rng.choice([2, 60])
        film = Film(patches, columns, rows, limit, seconds, allows_turns=False)
        endings.add(film.ending)
        yield film
    assert endings == {"Finished", "No layout exists without turning", "Undecided"}, endings

    # This is stuck in the same way more than a thousand times.
    yield Film(example("impossible.txt"), 3, 2, 100_000, 2)

    # These are the examples in README.md.
    for film, ending in [
        (Film(example("sampler.txt"), 3, 3, 100_000, 90), "Finished"),
        (Film(example("impossible.txt"), 3, 2, 100_000, 90), "No layout exists"),
        (Film(example("sampler.txt"), 3, 3, 500, 90), "Undecided"),
        (Film(example("large.txt"), 5, 5, 100_000, 90), "Finished"),
        (Film(example("sampler.txt"), 3, 3, 100_000, 90, allows_turns=False), "Finished"),
    ]:
        assert film.ending == ending
        yield film


def check_h_and_i():
    """Fourteen seconds into the sampler, H and a faded I lie on their sides."""
    film = Film(example("sampler.txt"), 3, 3, 100_000, 90)
    shapes, squares = on_screen(film.quilt, 14_000), quilt_squares(film)
    shapes += [part for shape in shapes for part in shape.parts]
    for square, words, degrees in [(6, "H", 270), (8, "I", 90)]:
        here = [shape for shape in shapes if squares[square - 1].holds(shape.at)]
        assert [patch.degrees for patch in only(here, "patch")] == [degrees]
        assert [text.degrees for text in only(here, "text") if text.value == words] == [0], words


def check_large_tree():
    """The tree's letters can be read at 5x5."""
    film = Film(example("large.txt"), 5, 5, 100_000, 90)
    assert film.report.endswith("55 shown + 242 summarized = 297 steps\n"), film.report
    sizes = [text.size("font-size") for text in only(film.tree, "text") if text in film.buttons]
    assert min(sizes) >= 9, min(sizes)


def check_crowded_rows():
    """Where there's no room to label every row, the folded one still says what it stands for."""
    for squares in range(24, 60):
        texts = only(stuck_early(2, squares).tree, "text")
        labels = [text for text in texts if (text.value or "").startswith(("start", "square"))]
        assert "squares 1–2" in [label.value for label in labels], squares
        assert all(abs(one.y - other.y) > 15 for one, other in itertools.combinations(labels, 2))


def main():
    check_h_and_i()
    check_large_tree()
    check_crowded_rows()
    for film in films():
        check_patches(film)
        check_letters(film)
        check_fabrics(film)
        check_timing(film)
        check_timeline(film)
        check_captions(film)
        check_stays(film)
        check_quilt_is_legal(film)
        check_quilt_marks(film)
        check_tray(film)
        check_tree(film)
        if not film.allows_turns:
            check_nothing_is_turned(film.shapes)
    assert seen == CASES, CASES - seen


if __name__ == "__main__":
    main()
