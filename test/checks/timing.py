"""How the running time is shared among the shots, and the timeline that shows it."""
import collections

from picture import FOREVER, only

# How long each kind of shot lasts, compared with a placement.
BEATS = {"opening": 2, "placement": 1, "retreat": 2, "summary": 3, "ending": 3}


def timeline_marker(film):
    [marker] = [box for box in only(film.shapes, "box") if box.moves and box not in film.buttons]
    return marker


def check_timing(film):
    """The shots share out the whole running time, and nothing happens after it."""
    total, beats, now = sum(BEATS[shot.kind] for shot in film.shots), 0, 0
    for shot in film.shots:
        assert shot.begin == now < shot.end
        assert abs(shot.begin - film.length * beats / total) < 1, shot
        beats, now = beats + BEATS[shot.kind], shot.end
    assert ("faster than --pace" in film.report) == (film.length < 1000 * total), film.report

    # The timeline's marker moves for the whole time. All else has come to rest by the ending.
    marker = timeline_marker(film)
    assert [move[1:3] for move in marker.moves] == [(0, film.length)]
    rest = film.shots[-1].begin
    for shape in film.shapes:
        assert shape.begin <= rest and (shape.end <= rest or shape.end == FOREVER)
        assert shape is marker or all(move[2] <= rest for move in shape.moves)


def check_timeline(film):
    """Each shot has a stripe where the marker is as it begins, in its caption's color. Placements,
    retreats and summaries each have a color of their own."""
    marker = timeline_marker(film)
    [(_, _, _, (offset, _), _)] = marker.moves
    stripes = [box for box in only(film.shapes, "box") if box.y == marker.y and box is not marker]
    texts = {(text.value, text.span): text for text in only(film.shapes, "text")}
    assert len(stripes) == len(film.shots)

    colors = collections.defaultdict(set)
    for stripe, shot in zip(stripes, film.shots):
        start, end = (marker.x + offset * (1 - ms / film.length) for ms in (shot.begin, shot.end))
        assert abs(stripe.size("x") - start) < 1 and stripe.size("width") < end - start, shot
        color = stripe.element.get("fill")
        assert color == texts[shot.headline, (shot.begin, shot.end)].element.get("fill"), shot
        colors[shot.kind].add(color)

    used = [color for kind in ("placement", "retreat", "summary") for color in colors[kind]]
    assert len(set(used)) == len(used) and all(len(each) <= 1 for each in colors.values()), colors
