"""The quilt's panel: where each patch lies, and how the square in hand is marked."""
import itertools

import model
from checks import seen
from checks.captions import named_snag
from film import blame
from model import BOTTOM, LEFT, RIGHT, TOP
from picture import DIRECTIONS, FOREVER, near, on_screen, only


def quilt_squares(film):
    """Returns the empty squares, which have to be numbered in reading order and to touch."""
    fixed = [shape for shape in film.quilt if shape.span == (0, FOREVER)]
    squares, labels = only(fixed, "box")[1:], only(fixed, "text")
    assert len(squares) == len(labels) == film.columns * film.rows
    first, side = squares[0], squares[0].size("width")
    for at, (square, label) in enumerate(zip(squares, labels)):
        row, column = divmod(at, film.columns)
        assert near(square.at, (first.x + column * side, first.y + row * side))
        assert square.holds(label.at) and label.value == str(at + 1)
    return squares


def check_stays(film):
    """A patch flies from the tray to its square, and stays until the shot that takes it back."""
    squares, stays = quilt_squares(film), list(film.stays())
    slots = {patch.value: patch.at for patch in only(film.tray, "patch")}
    patches = [patch for patch in only(film.quilt, "patch") if patch.moves]
    assert len(patches) == len(stays)
    for patch, (placed, removed) in zip(patches, stays):
        assert patch.value == placed.after[-1] and near(patch.at, squares[len(placed.before)].at), placed
        assert patch.span == (placed.begin, removed.end if removed else FOREVER), placed
        assert abs(100 * patch.scale - squares[0].size("width")) < 0.05, placed

        # It leaves the tray as it was listed, and turns on the way.
        turns = [move[3:] for move in patch.moves if move[0] == "rotate"]
        there_and_back = [([0], [patch.degrees]), ([patch.degrees], [0])]
        assert turns == (there_and_back[: 2 if removed else 1] if patch.degrees else []), placed

        home = slots[patch.value[0], 0]
        trips = [(placed, home, patch.at)] + ([(removed, patch.at, home)] if removed else [])
        flights = [move[1:] for move in patch.moves if move[0] == "translate"]
        assert len(flights) == len(trips), placed
        for (begin, end, start, finish), (shot, origin, target) in zip(flights, trips):
            assert shot.begin <= begin < end <= shot.end, shot
            assert near(start, origin) and near(finish, target), shot


def check_quilt_is_legal(film):
    """At no instant is a patch on the quilt twice, or do matching fabrics touch. This counts the
    faded patches too, and goes by where they're drawn and not by the model's search."""
    patches, side = only(film.quilt, "patch"), quilt_squares(film)[0].size("width")
    for ms in {patch.begin for patch in patches}:
        faces = {patch: film.face(patch.value) for patch in on_screen(patches, ms)}
        assert len({patch.value[0] for patch in faces}) == len(faces), ms
        for one, other in itertools.permutations(faces, 2):
            assert not near(one.at, other.at), ms
            if near((one.x + side, one.y), other.at):
                assert faces[one][RIGHT] != faces[other][LEFT], ms
            if near((one.x, one.y + side), other.at):
                assert faces[one][BOTTOM] != faces[other][TOP], ms


def expected_marks(film, shot, layout):
    """The culprits and the words for the square after `layout`, or None if no square is marked."""
    if shot.kind in ("placement", "question"):
        return {}, []
    if shot.kind == "retreat":
        fit = film.fit_count(layout)
        return film.culprits(layout), [f"{fit} tried" if fit else "nothing fits"]
    if shot.kind == "summary":
        return film.culprits(layout), [f"stuck ×{film.snags(shot)[named_snag(shot)]:,}"]
    if shot.kind == "ending" and film.ending == "Undecided":
        return {}, ["undecided"]
    return None


def check_marked_square(film, shot, marks, squares, layout):
    """Only the square after `layout` is outlined and labeled, and only its culprits' seams are
    crossed. In a summary, `layout` has the faded patches too."""
    expected = expected_marks(film, shot, layout)
    if expected is None:
        assert not marks, shot
        return

    square, (culprits, words) = squares[len(layout)], expected
    outlines = [box for box in only(marks, "box") if box.element.get("fill") == "none"]
    assert [near(box.at, square.at) for box in outlines] == [True]
    assert [text.value for text in only(marks, "text") if square.holds(text.at)] == words
    assert len(only(marks, "text")) == len(words)

    half, crosses, strips = square.size("width") / 2, only(marks, "cross"), only(marks, "path")
    assert len(crosses) == len(strips) == len(culprits)
    for cross, strip, (side, fabric) in zip(crosses, strips, culprits.items()):
        x, y = DIRECTIONS[side]
        assert near(cross.at, (square.x + x * half, square.y + y * half))
        assert near(strip.at, square.at) and film.fabric(strip.element) == fabric
        assert all(y < 0 for _, y in strip.value) and strip.degrees % 360 == 90 * side


def check_snag(film, shot, layout):
    """Nothing fit after `layout` during this summary, for the reason that its caption gives."""
    assert layout in shot.retreats and film.fit_count(layout) == 0, shot
    assert (len(layout), blame(film.culprits(layout))) == named_snag(shot), shot


def check_fast_forward(film, shot, marks):
    """The faded patches are real attempts, in order, and the last is where the caption says that
    the search got stuck."""
    squares, layouts = quilt_squares(film), []
    for ms in sorted({mark.begin for mark in marks}):
        faded = only(on_screen(marks, ms), "patch")
        assert all(near(patch.at, squares[len(shot.before) + at].at) for at, patch in enumerate(faded))
        layouts.append(shot.before + [patch.value for patch in faded])

    *glimpses, stuck = layouts
    attempts = iter(shot.layouts)
    assert all(glimpse in attempts for glimpse in glimpses), shot
    if len(glimpses) > 1:
        seen.add("quilt: several glimpses")

    check_snag(film, shot, stuck)
    check_marked_square(film, shot, on_screen(marks, shot.end - 1), squares, stuck)


def check_quilt_marks(film):
    squares = quilt_squares(film)
    unclaimed = {shape for shape in film.quilt if not shape.moves and shape.span != (0, FOREVER)}
    unclaimed -= film.buttons
    for shot in film.shots:
        marks = [shape for shape in film.quilt if shape in unclaimed and shot.covers(shape)]
        unclaimed -= set(marks)
        if shot.kind == "summary":
            check_fast_forward(film, shot, marks)
            continue

        # The marks are up from the start of the shot until past its middle, and none is a patch.
        assert all(mark.begin == shot.begin and mark.end > shot.middle for mark in marks), shot
        assert not only(marks, "patch"), shot
        check_marked_square(film, shot, marks, squares, shot.before)
        if shot.kind == "retreat":
            if film.culprits(shot.before) != model.neighbors(film.patches, film.columns, shot.before):
                seen.add("quilt: an innocent neighbor")
    assert not unclaimed
