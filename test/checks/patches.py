"""How patches, their letters and their fabrics are drawn, in any panel."""
import math
import re

from film import letter
from picture import near, only, points, side_toward


def check_patches(film):
    """Each patch is drawn with the fabrics that were listed for it, on the right sides."""
    for patch, sides in enumerate(film.patches):
        drawn = {}
        for triangle in film.by_id[f"patch{patch}"][:4]:
            xs, ys = zip(*points(triangle.get("d")))
            drawn[side_toward(sum(xs), sum(ys))] = film.fabric(triangle)
        assert drawn == dict(enumerate(sides))


def check_letters(page):
    """No text anywhere is turned, and each patch has its own letter, which comes and goes and
    travels with it. An arrowhead points out from the button, to show how the patch is turned."""
    for at, shape in enumerate(page.shapes):
        for text in only([shape, *shape.parts], "text"):
            assert text.degrees == 0 and all(move[0] != "rotate" for move in text.moves), text.value
        if shape.kind == "patch":
            button, label = page.shapes[at + 1 : at + 3]
            assert label.value == letter(shape.value) and near(button.at, shape.at)
            assert math.dist(label.at, button.at) < button.scale * button.size("width") / 2
            assert label.span == button.span == shape.span
            assert label.moves == tuple(move for move in shape.moves if move[0] != "rotate")

            tip = shape.parts[-1]
            assert side_toward(tip.x - shape.x, tip.y - shape.y) == shape.value[1]
            assert math.dist(tip.at, shape.at) > button.scale * button.size("width") / 2


def check_nothing_is_turned(shapes):
    """No patch is turned anywhere, at rest or in flight, and no words tell of one that is."""
    for shape in shapes:
        assert shape.kind != "patch" or shape.degrees == 0, shape.value
        assert all(move[0] != "rotate" for move in shape.moves), shape.value
    for text in only(shapes, "text"):
        assert not re.search("turned|each turn", f"{text.value} {text.tip}"), text.value


def check_fabrics(film):
    """The legend names each fabric beside its swatch, and red and navy look it."""
    looks = set()
    for index, fabric in enumerate(film.fabrics):
        [at] = [at for at, shape in enumerate(film.shapes) if shape.value == fabric]
        swatch, label = film.shapes[at - 1 : at + 1]
        assert film.fabric(swatch.element) == fabric and 0 < label.x - swatch.x < 28

        ground, thread = film.by_id[f"fabric{index}"]
        red, green, blue = bytes.fromhex(ground.get("fill")[1:])
        assert {"red": red > 2 * max(green, blue), "navy": blue > max(red, green)}.get(fabric, True)
        looks.add((ground.get("fill"), thread.get("d")))
    assert len(looks) == len(film.fabrics)
