"""The tree's rows, nodes and lines, whether or not it's folded."""
import model
from checks import seen
from checks.key import check_key
from film import letter
from picture import FOREVER, near, only

# The rows share the panel's height, less its heading and the margin at its foot.
PANEL_HEIGHT, HEADING_HEIGHT, MARGIN = 438, 34, 16
ROWS_HEIGHT = PANEL_HEIGHT - HEADING_HEIGHT - MARGIN


def folded_squares(film):
    """How many squares have to share the row below the start, or 0 if each has its own."""
    squares, trunk = film.columns * film.rows, model.trunk(film.history)
    retreats = len(film.history) - 1 > len(film.history[-1])
    cases = {
        (True, True, True): {
            f"folded, {film.ending}": True,
            "folded, at 13 squares": squares == 13,
            "folded, a trunk of 2": trunk == 2,
            "folded, a summary just after the trunk": film.shots[trunk + 1].kind == "summary",
        },
        (False, True, True): {"whole, at 12 squares": squares == 12},
        (True, False, True): {"whole, no retreat": True},
        (True, True, False): {"whole, a trunk of 1": trunk == 1},
    }
    conditions = squares > 12, retreats, trunk >= 2
    seen.update(f"tree: {case}" for case, is_met in cases.get(conditions, {}).items() if is_met)
    return trunk if all(conditions) else 0


def tree_rows(film, folded):
    """Returns how far down the start and each square are. Their rows are labeled, and share the
    panel's height."""
    rows = sorted(box.y - 0.5 for box in only(film.tree, "box") if box.size("height") == 1)
    names = ["start"] + ([f"squares 1–{folded}"] if folded else [])
    names += [f"square {at + 1}" for at in range(folded, film.columns * film.rows)]
    labels = {text.value: row_at(rows, text.y) for text in film.tree if text.value in names}
    assert len(rows) == len(names) and labels == {words: row for row, words in enumerate(names)}
    row_height = ROWS_HEIGHT / len(rows)
    assert all(abs(below - above - row_height) < 0.05 for above, below in zip(rows, rows[1:]))
    return rows[:1] + rows[1:2] * max(folded - 1, 0) + rows[1:]


def row_at(rows, y):
    return min(range(len(rows)), key=lambda row: abs(rows[row] - y))


def check_patch_node(film, shot, removed, parts, center):
    """The node has its patch, a ring while it's placed or taken back, and then a badge for why."""
    [patch], [label] = only(parts, "patch"), only(parts, "text")
    assert patch.value == shot.after[-1] and label.value == letter(patch.value), shot
    assert patch.span == label.span == (shot.begin, FOREVER) and near(patch.at, center), shot
    rings = [box for box in only(parts, "box") if box.element.get("fill") == "none"]
    assert [ring.span for ring in rings] == [(each.begin, each.end) for each in (shot, removed) if each]

    # The first box is the button, and any other that stays dims the patch.
    veils = [box.span for box in only(parts, "box")[1:] if box not in rings]
    badges = [(badge.kind, badge.span) for badge in only(parts, "cross", "u-turn")]
    if removed:
        kind = "u-turn" if film.fit_count(removed.before) else "cross"
        assert (badges, veils) == ([(kind, (removed.begin, FOREVER))], [(removed.end, FOREVER)]), shot
    else:
        assert not badges and not veils, shot


def check_triangle(shot, parts, rows):
    """It reaches down to the furthest square that was filled, and has its steps written under it."""
    (triangle, highlight), [label] = only(parts, "path"), only(parts, "text")
    assert triangle.span == label.span == (shot.begin, FOREVER), shot
    assert highlight.value == triangle.value and highlight.span == (shot.begin, shot.end), shot
    base = triangle.value[-1][1]
    assert row_at(rows, base) == max(len(layout) for layout in shot.layouts), shot
    assert label.value == f"{len(shot.layouts) - 1:,}" and label.y > base, shot
    if "," in label.value:
        seen.add("tree: a number with a comma")


def check_trunk(film, shots, nodes, y):
    """The folded row grows by a cell as each of its squares is filled, along a track, which
    this returns."""
    cells = [parts[0] for parts in nodes]
    for shot, (cell, *others) in zip(shots, nodes):
        assert shot.kind == "placement" and cell.kind == "box" and near(cell.at, (cell.x, y)), shot
        assert cell.span == (shot.begin, FOREVER) and cell.tip == f"{shot.headline} {shot.detail}", shot
        assert [ring.span for ring in others] == [(shot.begin, shot.end)], shot
    assert all(right.x - left.x >= left.size("width") for left, right in zip(cells, cells[1:]))

    # The first two boxes are the page and the panel.
    fixed = [box for box in only(film.tree, "box")[2:] if box.span == (0, FOREVER)]
    [track] = [box for box in fixed if box.size("height") > 1 and box.holds(cells[0].at)]
    assert track.holds(cells[-1].at)
    return track


def check_tree(film):
    check_key(film.tree, {"nothing fit next": "cross", "all below failed": "u-turn"})
    folded = folded_squares(film)
    rows = tree_rows(film, folded)

    # The first of a node's parts appears with the node.
    nodes = list(film.nodes)
    makers = [shot for shot in film.shots if shot.kind in ("opening", "placement", "summary")]
    makers += film.shots[-1:] if film.ending == "Undecided" else []
    assert len(nodes) == len(makers)

    # `centers` is by the layout that a node stands for, and `last_x` by the row.
    centers, last_x, edges = {}, {}, []
    removals = {shot.begin: removed for shot, removed in film.stays()}

    # One line comes down from the start to the folded row, and the rest go on from where it ends.
    if folded:
        trunk, x = makers[1 : folded + 1], nodes[0][0].x
        track = check_trunk(film, trunk, nodes[1 : folded + 1], rows[1])
        assert track.holds((x, rows[1]))
        centers[tuple(trunk[-1].after)] = x, rows[1]
        for is_thick in (False, True):
            edges.append(((x, rows[0]), (x, rows[1]), is_thick, (trunk[0].begin, FOREVER)))
        del makers[1 : folded + 1], nodes[1 : folded + 1]

    for shot, parts in zip(makers, nodes):
        depth = 0 if shot.kind == "opening" else len(shot.before) + 1
        center, removed = (parts[0].x, rows[depth]), removals.get(shot.begin)
        assert parts[0].span == (shot.begin, FOREVER) and row_at(rows, parts[0].y) == depth, shot
        assert all(part.begin >= shot.begin and abs(part.x - center[0]) < 24 for part in parts), shot
        assert center[0] > last_x.get(depth, 0), shot
        last_x[depth] = center[0]

        told = removed or shot
        assert {part.tip for part in parts} == {f"{told.headline} {told.detail}"}, shot
        if shot.kind == "placement":
            check_patch_node(film, shot, removed, parts, center)
        elif shot.kind == "summary":
            check_triangle(shot, parts, rows)
        else:
            assert [text.value for text in only(parts, "text")] == ["?" if depth else None], shot

        # A thin line joins it to its parent for good, and a thick one while it's on the quilt.
        if depth > 0:
            edges.append((centers[tuple(shot.before)], center, False, (shot.begin, FOREVER)))
        if shot.kind == "placement":
            edges.append((*edges[-1][:2], True, (shot.begin, removed.end if removed else FOREVER)))
        if shot.kind in ("opening", "placement"):
            centers[tuple(shot.after)] = center

    lines = [path for path in only(film.tree, "path") if path.element.get("fill") == "none"]
    assert len(lines) == len(edges)
    for line, (parent, child, is_thick, span) in zip(lines, edges):
        assert near(line.value[0], parent) and near(line.value[1], child) and line.span == span, span
        assert (line.size("stroke-width") > lines[0].size("stroke-width")) == is_thick, span
