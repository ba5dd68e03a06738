"""The tray's options, and which of them are marked or covered in each shot."""
import collections
import math

from checks.key import check_key
from film import letter
from picture import FOREVER, nearest, on_screen, only, side_toward


def check_tray_marks(film, shot, slots, marks):
    def slot_of(mark):
        return min(slots, key=lambda choice: math.dist(slots[choice], mark.at))

    [heading] = only(marks, "text")
    if shot.kind == "opening" or shot.headline.startswith("Finished"):
        assert marks == [heading] and heading.value.startswith("The patches"), shot
        return
    assert heading.value == f"Options for square {len(shot.before) + 1}", shot

    real, crosses = film.options(shot.before), collections.defaultdict(set)
    for cross in only(marks, "cross"):
        x, y = slots[slot_of(cross)]
        crosses[slot_of(cross)].add(side_toward(cross.x - x, cross.y - y))
    assert {choice: crosses[choice] for choice in real} == real, shot

    tried = film.tried(shot)
    assert [slot_of(badge) for badge in only(marks, "u-turn")] == tried, shot
    rings = [box for box in only(marks, "box") if box.element.get("fill") == "none"]
    assert [slot_of(ring) for ring in rings] == shot.branches, shot
    dimmed = {slot_of(box) for box in only(marks, "box") if box not in rings}
    assert dimmed & set(real) == {choice for choice in real if real[choice]} | set(tried), shot


def check_tray(film):
    key = {"clashes on this side": "cross", "already tried, and led to a dead end": "u-turn"}
    check_key(film.tray, key)
    slots = {patch.value: patch.at for patch in only(film.tray, "patch")}
    assert list(slots) == list(film.options([]))
    for choice, at in slots.items():
        assert nearest(only(film.tray, "text"), at).value == letter(choice)

    # A cover hides one patch's turns, from when it has been placed until it's back. The covers are
    # in front of everything else.
    changing, stays = [shape for shape in film.tray if shape.span != (0, FOREVER)], list(film.stays())
    split = len(changing) - 2 * len(stays)
    marks, covers = changing[:split], changing[split:]
    assert covers == film.tray[len(film.tray) - len(covers) :]
    for box, label, (placed, removed) in zip(covers[::2], covers[1::2], stays):
        choice = placed.after[-1]
        assert label.value == f"{letter(choice)} is on square {len(placed.after)}" and box.holds(label.at)
        assert box.span == label.span == (placed.end, removed.end if removed else FOREVER), placed
        assert all(box.holds(at) == (patch == choice[0]) for (patch, _), at in slots.items()), placed

    assert {mark.span for mark in marks} == {(shot.begin, shot.end) for shot in film.shots}
    for shot in film.shots:
        check_tray_marks(film, shot, slots, on_screen(marks, shot.begin))
