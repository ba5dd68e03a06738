#!/usr/bin/env python3
"""Reads the slides that the built program saves, and compares each with a search of its own. Which
slides there should be is worked out from the animation and the questions."""
import itertools
import pathlib
import random

from checks.captions import check_step_caption
from checks.patches import check_letters, check_nothing_is_turned
from checks.quilt import check_marked_square, check_snag, quilt_squares
from checks.tray import check_tray_marks
from checks.tree import folded_squares, row_at, tree_rows
from film import Film, Shot, letter
from picture import FOREVER, SVG, Page, near, nearest, numbers, only
from program import example

# The rarer cases that this file's checks have met. The lessons have to reach all of them.
seen = set()
CASES = {
    "a question before a placement",
    "a question before a retreat",
    "a question with options tried",
    "a question just after a summary",
    "a leftover of two steps",
    "a leftover of several dead ends",
    "a folded tree",
    "Finished",
    "No layout exists",
    "No layout exists without turning",
    "Undecided",
}


def opened(history, first, end, asked):
    """Divides the dead ends in first..end into spans of steps. A span of one step is shown."""
    bounds = [at for at in range(first, end + 1) if history[at] == history[first]]
    spans = []
    for is_asked, group in itertools.groupby(
        zip(bounds, bounds[1:]), lambda dead_end: any(step in asked for step in range(*dead_end))
    ):
        dead_ends = list(group)
        start, stop = dead_ends[0][0], dead_ends[-1][1]
        if is_asked:
            for start, stop in dead_ends:
                inside = opened(history, start + 1, stop - 1, asked)
                spans += [(start, start + 1), *inside, (stop - 1, stop)]
        elif stop - start == 2:
            spans += [(start, start + 1), (start + 1, stop)]
            seen.add("a leftover of two steps")
        else:
            spans.append((start, stop))
            if len(dead_ends) > 1 and (start, stop) != (first, end):
                seen.add("a leftover of several dead ends")
    return spans


def expected_slides(film, asked):
    """Each slide's kind, and the steps that were taken before and after it."""
    history = film.history
    yield "opening", 0, 0
    for shot in film.shots[1:-1]:
        span = shot.first, shot.first + len(shot.layouts) - 1
        for first, end in opened(history, *span, asked) if shot.kind == "summary" else [span]:
            if first in asked:
                yield "question", first, first
            move = "placement" if len(history[end]) > len(history[first]) else "retreat"
            yield "summary" if end > first + 1 else move, first, end
    yield "ending", len(history) - 1, len(history) - 1


class Slide(Page):
    """A saved slide, which should be a `kind` of shot for the steps in first..end."""

    def __init__(self, film, path, kind, first, end):
        super().__init__(path.read_bytes())
        self.texts = [text.value or "" for text in only(self.shapes, "text")]
        [at] = [at for at, text in enumerate(self.texts) if " shown + " in text]
        headline, detail, self.account = self.texts[at - 2 : at + 1]
        self.caption = f"{headline} {detail}"
        self.shot = Shot(kind, 0, FOREVER, headline, detail, first, film.history[first : end + 1])


def check_markup(slide, number, count):
    """It's still, hides nothing, and refers to no file but its neighbors."""
    tags = "svg title defs pattern g use rect circle path text a".split()
    for element in slide.root.iter():
        assert element.tag[len(SVG) :] in tags, element.tag
        assert not {"display", "visibility", "opacity", "style"} & set(element.attrib)
        assert element.tag != SVG + "use" or element.get("href")[1:] in slide.by_id
    used = {use.get("href")[1:] for use in slide.root.iter(SVG + "use")}
    unused = [name for name in slide.by_id if name.startswith(("veils", "crosses")) and name not in used]
    assert not unused or slide.caption.startswith("Finished")  # A full quilt has no square in hand.
    links = {link.find(SVG + "text").text: link.get("href") for link in slide.root.iter(SVG + "a")}
    neighbors = {"Back": number - 1, "Next": number + 1}
    assert links == {words: f"{to:03}.svg" for words, to in neighbors.items() if 1 <= to <= count}
    assert f"Slide {number} of {count}" in slide.texts

    # The page has a title, and so has each node of the tree.
    assert len(list(slide.root.iter(SVG + "title"))) == 1 + len(slide.nodes)


def check_caption(film, slide):
    shot = slide.shot
    if shot.kind == "question":
        assert shot.headline == "What happens next?" and numbers(shot.detail) == [len(shot.before) + 1]
    elif shot.kind in ("opening", "ending"):
        same = film.shots[0 if shot.kind == "opening" else -1]
        assert (shot.headline, shot.detail) == (same.headline, same.detail)
    else:
        check_step_caption(film, shot)


def check_quilt(film, slide):
    shot, squares = slide.shot, quilt_squares(film)
    layout = shot.after if shot.kind == "placement" else shot.before
    drawn = slide.quilt[1 + 2 * len(squares) :]
    patches = only(drawn, "patch")
    assert [patch.value for patch in patches[: len(layout)]] == layout, shot
    assert all(near(patch.at, square.at) for patch, square in zip(patches, squares)), shot

    # A patch is three shapes, with its button and its letter. A faded one has a veil too.
    faded = patches[len(layout) :]
    marks = drawn[3 * len(layout) + 4 * len(faded) :]
    reached = shot.before + [patch.value for patch in faded]
    assert bool(faded) == (shot.kind == "summary"), shot
    if faded:
        check_snag(film, shot, reached)
    check_marked_square(film, shot, marks, squares, reached)


def check_tray(film, slide):
    shot, thumbnails = slide.shot, only(slide.tray, "patch")
    slots = {patch.value: patch.at for patch in thumbnails}
    assert list(slots) == list(film.options([]))
    changing = slide.tray[slide.tray.index(thumbnails[-1]) + 3 :]
    split = len(changing) - 2 * len(shot.before)
    marks, covers = changing[:split], changing[split:]
    placed = [f"{letter(choice)} is on square {at + 1}" for at, choice in enumerate(shot.before)]
    assert [text.value for text in covers[1::2]] == placed, shot
    if shot.kind != "question":
        check_tray_marks(film, shot, slots, marks)
        return

    # Each option that was tried has a veil and a badge, and there's no other mark, even unused.
    heading, *rest = marks
    assert heading.value == f"Options for square {len(shot.before) + 1}"
    tried = [(kind, choice) for choice in film.tried(shot) for kind in ("box", "u-turn")]
    assert [(mark.kind, nearest(thumbnails, mark.at).value) for mark in rest] == tried, shot
    assert all(name.startswith(("fabric", "patch")) for name in slide.by_id)
    if tried:
        seen.add("a question with options tried")


def check_tree(film, slides):
    """A slide has the nodes that have been made, where they end up, and no news of their fates."""
    folded, last = folded_squares(film), slides[-1]
    rows = tree_rows(film, folded)
    made, fates, path = [], {}, []
    for slide in slides:
        kind = slide.shot.kind
        if kind in ("opening", "placement", "summary") or slide.caption.startswith("Undecided"):
            made.append(slide)
        if kind == "placement":
            path.append(slide)
        elif kind == "retreat":
            fates[path[-1]] = slide

        assert len(slide.nodes) == len(made), slide.shot
        for maker, parts, final in zip(made, slide.nodes, last.nodes):
            fate = fates.get(maker)
            depth = 0 if maker.shot.kind == "opening" else len(maker.shot.before) + 1
            assert parts[0].at == final[0].at and parts[0].tip == (fate or maker).caption, slide.shot
            assert rows[row_at(rows, parts[0].y)] == rows[depth], slide.shot
            badges = [("u-turn" if film.fit_count(fate.shot.before) else "cross")] if fate else []
            assert [badge.kind for badge in only(parts, "cross", "u-turn")] == badges, slide.shot
            rings = [box for box in only(parts, "box") if box.element.get("fill") == "none"]
            assert len(rings) == (maker.shot.kind == "placement" and slide in (maker, fate)), slide.shot
            if maker.shot.kind == "placement" and depth > folded:
                assert parts[0].value == maker.shot.after[-1], slide.shot
            if maker.shot.kind == "summary":
                assert only(parts, "text")[0].value == f"{len(maker.shot.layouts) - 1:,}", slide.shot

        # Each node but the start has a thin line, and a thick one while it's on the quilt. The
        # folded row has just one of each.
        lines = [line for line in only(slide.tree, "path") if line.element.get("fill") == "none"]
        shared = max(min(len(path), folded) - 1, 0)
        assert len(lines) == len(made) - 1 + len(path) - 2 * shared, slide.shot
        if kind == "retreat":
            path.pop()
    if folded:
        seen.add("a folded tree")


def check_lesson(patches, columns, rows, limit, seconds, steps, allows_turns=True):
    """Every lesson goes in the same folder, so each has to replace the one before it."""
    film = Film(patches, columns, rows, limit, seconds, allows_turns)
    steps = [step for step in steps if step < len(film.history)]
    questions = ["--ask", ",".join(map(str, steps))] if steps else []
    run = film.run("--slides", "lesson", *questions)
    assert run.stdout == b""

    expected = list(expected_slides(film, {step - 1 for step in steps}))
    paths = sorted(pathlib.Path("lesson").iterdir())
    assert [path.name for path in paths] == [f"{at + 1:03}.svg" for at in range(len(expected))]
    slides = [Slide(film, path, *entry) for path, entry in zip(paths, expected)]
    shown, key = 0, []
    for number, (slide, (kind, _, end)) in enumerate(zip(slides, expected), 1):
        shown += kind in ("placement", "retreat")
        assert numbers(slide.account) == [shown, end - shown, end], slide.shot
        check_markup(slide, number, len(slides))
        check_caption(film, slide)
        check_quilt(film, slide)
        check_tray(film, slide)
        check_letters(slide)
        if not allows_turns:
            check_nothing_is_turned(slide.shapes)
        if kind == "question":
            answer = slides[number].shot
            key.append(f"Slide {number} asks step {end + 1:,}: {answer.headline}")
            seen.add(f"a question before a {answer.kind}")
            if slides[number - 2].shot.kind == "summary":
                seen.add("a question just after a summary")

    check_tree(film, slides)
    report = [slides[-1].caption, slides[-1].account, f"Saved {len(slides)} slides.", *key]
    assert run.stderr.decode().splitlines() == report and len(key) == len(set(steps))
    seen.add(film.ending)


def main():
    rng = random.Random(1)
    for _ in range(25):
        columns, rows = rng.randint(1, 3), rng.randint(1, 3)
        patches = [
            tuple(rng.choices(["red", "navy", "<gold>"], [5, 1, 1], k=4))
            for _ in range(columns * rows + rng.randint(0, 1))
        ]
        steps = [rng.randint(1, most) for most in (5, 20, 20, 100, 300)]
        limit, seconds = rng.choice([0, 7, 300, 300]), rng.choice([2, 30])
        for allows_turns in (True, False):
            check_lesson(patches, columns, rows, limit, seconds, steps, allows_turns)

    check_lesson(example("sampler.txt"), 3, 3, 100_000, 90, [])
    check_lesson(example("sampler.txt"), 3, 3, 100_000, 90, [8, 40, 41, 42, 700, 1387])
    check_lesson(example("sampler.txt"), 3, 3, 100_000, 90, [5, 200, 459], allows_turns=False)
    check_lesson(example("large.txt"), 5, 5, 100_000, 30, [1, 5, 20, 100])
    assert seen == CASES, seen ^ CASES


main()
