#!/usr/bin/env python3
"""Plays the SVG that the built program writes, and compares what's on screen in each shot with a
search of its own."""
import itertools
import random

from checks import seen
from checks.captions import check_captions
from checks.patches import check_fabrics, check_letters, check_nothing_is_turned, check_patches
from checks.quilt import check_quilt_is_legal, check_quilt_marks, check_stays, quilt_squares
from checks.timing import check_timeline, check_timing
from checks.tray import check_tray
from checks.tree import check_tree
from film import Film
from picture import on_screen, only
from program import example

# The rarer cases that the checks record in `seen`. The puzzles have to reach all of them.
CASES = {
    "retreat: nothing fits",
    "retreat: all tried",
    "retreat: clash on both sides",
    "summary: one branch",
    "summary: several branches",
    "summary: one snag",
    "summary: several snags",
    "summary: a tie",
    "summary: other fabrics on the same square",
    "summary: stuck more often on another square",
    "summary: a share with a comma",
    "summary: an innocent neighbor",
    "quilt: an innocent neighbor",
    "quilt: several glimpses",
    "tree: a number with a comma",
    "tree: folded, Finished",
    "tree: folded, Undecided",
    "tree: folded, at 13 squares",
    "tree: folded, a trunk of 2",
    "tree: folded, a summary just after the trunk",
    "tree: whole, at 12 squares",
    "tree: whole, a trunk of 1",
    "tree: whole, no retreat",
}


def stuck_early(trunk, squares):
    """A strip where only red patches are left after the trunk, stopped while it's trying them."""
    patches = [("navy", "gold") * 2, ("navy",) * 4][:trunk] + [("red",) * 4] * (squares - trunk)
    return Film(patches, squares, 1, 8, 60)


def films():
    rng, endings = random.Random(1), set()
    for _ in range(40):
        columns, rows = rng.randint(1, 3), rng.randint(1, 3)
        patches = [
            tuple(rng.choices(["red", "navy", "<gold>"], [5, 1, 1], k=4))
            for _ in range(columns * rows + rng.randint(0, 1))
        ]
        film = Film(patches, columns, rows, rng.choice([0, 7, 3000, 3000]), rng.choice([2, 60]))
        endings.add(film.ending)
        yield film
    assert endings == {"Finished", "No layout exists", "Undecided"}, endings

    # These are around the size at which the tree's trunk is folded.
    for _ in range(30):
        columns, rows = rng.choice([(4, 3), (13, 1), (7, 2), (4, 4), (4, 5)])
        weights = [rng.choice([1, 2, 3, 5]), 1, 1]
        patches = [
            tuple(rng.choices(["red", "navy", "gold"], weights, k=4)) for _ in range(columns * rows)
        ]
        yield Film(patches, columns, rows, rng.choice([25, 300]), rng.choice([2, 60]))
    yield stuck_early(1, 13)
    yield stuck_early(2, 13)

    endings = set()
    for _ in range(30):
        columns, rows = rng.choice([(2, 1), (1, 3), (2, 2), (3, 2), (3, 3), (4, 4)])
        patches = [
            tuple(rng.choices(["red", "navy", "gold"], [2, 1, 1], k=4))
            for _ in range(columns * rows + rng.randint(0, 1))
        ]
        limit, seconds = rng.choice([7, 3000, 3000]), rng.choice([2, 60])
        film = Film(patches, columns, rows, limit, seconds, allows_turns=False)
        endings.add(film.ending)
        yield film
    assert endings == {"Finished", "No layout exists without turning", "Undecided"}, endings

    # This is stuck in the same way more than a thousand times.
    yield Film(example("impossible.txt"), 3, 2, 100_000, 2)

    # These are the examples in README.md.
    for film, ending in [
        (Film(example("sampler.txt"), 3, 3, 100_000, 90), "Finished"),
        (Film(example("impossible.txt"), 3, 2, 100_000, 90), "No layout exists"),
        (Film(example("sampler.txt"), 3, 3, 500, 90), "Undecided"),
        (Film(example("large.txt"), 5, 5, 100_000, 90), "Finished"),
        (Film(example("sampler.txt"), 3, 3, 100_000, 90, allows_turns=False), "Finished"),
    ]:
        assert film.ending == ending
        yield film


def check_turned_patches_have_upright_letters():
    """On its side, an H reads as an I. Fourteen seconds into the sampler, patch H and a faded
    patch I both lie on their sides."""
    film = Film(example("sampler.txt"), 3, 3, 100_000, 90)
    shapes, squares = on_screen(film.quilt, 14_000), quilt_squares(film)
    shapes += [part for shape in shapes for part in shape.parts]
    for square, words, degrees in [(6, "H", 270), (8, "I", 90)]:
        here = [shape for shape in shapes if squares[square - 1].holds(shape.at)]
        assert [patch.degrees for patch in only(here, "patch")] == [degrees]
        assert [text.degrees for text in only(here, "text") if text.value == words] == [0], words


def check_large_tree():
    """The tree's letters can be read at 5x5."""
    film = Film(example("large.txt"), 5, 5, 100_000, 90)
    assert film.report.endswith("55 shown + 242 summarized = 297 steps\n"), film.report
    sizes = [text.size("font-size") for text in only(film.tree, "text") if text in film.buttons]
    assert min(sizes) >= 9, min(sizes)


def check_crowded_rows():
    """Where there's no room to label every row, the folded one still says what it stands for."""
    for squares in range(24, 60):
        texts = only(stuck_early(2, squares).tree, "text")
        labels = [text for text in texts if (text.value or "").startswith(("start", "square"))]
        assert "squares 1–2" in [label.value for label in labels], squares
        assert all(abs(one.y - other.y) > 15 for one, other in itertools.combinations(labels, 2))


def main():
    check_turned_patches_have_upright_letters()
    check_large_tree()
    check_crowded_rows()
    for film in films():
        check_patches(film)
        check_letters(film)
        check_fabrics(film)
        check_timing(film)
        check_timeline(film)
        check_captions(film)
        check_stays(film)
        check_quilt_is_legal(film)
        check_quilt_marks(film)
        check_tray(film)
        check_tree(film)
        if not film.allows_turns:
            check_nothing_is_turned(film.shapes)
    assert seen == CASES, CASES - seen


main()
