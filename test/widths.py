#!/usr/bin/env python3
"""Measures the fabrics' names in what the built program draws, with Arial's widths."""
import pathlib
import random

import program
from picture import Page, only

PAGE_WIDTH = 1280

# In thousandths of the font's size.
ARIAL = {
    char: width
    for width, chars in {
        191: "'",
        222: "ijl‘’",
        260: "|",
        278: " !,./:;I[\\]ftıíİ",
        333: "()-`r“”",
        334: "{}",
        355: '"',
        375: "ť",
        389: "*",
        400: "°",
        469: "^",
        500: "Jcksvxyz",
        556: "#$0123456789?L_abdeghnopqu–éñ",
        584: "+<=>~×",
        611: "FTZßø",
        615: "ď",
        667: "&ABEKPSVXYŞ",
        722: "CDHNRUw",
        735: "Ĳ",
        748: "Ω",
        778: "GOQØĞÖ",
        833: "Mm",
        889: "%æ",
        923: "Ж",
        938: "Щ",
        944: "WœŴ",
        1000: "ÆŒ—…‰™",
        1010: "Ю",
        1015: "@",
        1073: "№",
    }.items()
    for char in chars
}
VISIBLE = [char for char in ARIAL if char != " "]


def right_end(text):
    return text.x + text.scale * text.size("font-size") * sum(ARIAL[char] for char in text.value) / 1000


def left_edge(box):
    return box.x - box.scale * box.size("width") / 2


def quoted(name):
    return '"' + name.replace('"', '""') + '"'


def run(patches, *options):
    return program.run((",".join(map(quoted, sides)) for sides in patches), *options)


def check_legend(source, names):
    """Each name is whole, and ends before the next swatch or the edge of the page."""
    shapes = Page(source).shapes
    swatches = [box for box in only(shapes, "box") if box.element.get("fill").startswith("url(#fabric")]
    labels = only(shapes, "text")[1 : 1 + len(swatches)]  # The first is the title.
    assert [label.value for label in labels] == names
    for label, limit in zip(labels, [*map(left_edge, swatches[1:]), PAGE_WIDTH]):
        assert right_end(label) < limit, (label.value, right_end(label), limit)


def check_capitals():
    for stem in ["MOONLIT MEADOW WOVEN", "W" * 20, "W" * 200]:
        names = [f"{stem} 1", f"{stem} 2", "red", "navy"]
        animation = run([names], "--grid", "1x1")
        assert animation.stderr.startswith(b"Finished in 1 step.")
        check_legend(animation.stdout, names)
        run([names], "--grid", "1x1", "--slides", "lesson")
        check_legend(pathlib.Path("lesson/001.svg").read_bytes(), names)


def check_captions(above, left):
    """The last patch clashes with both names. Each caption that blames one ends inside its box."""
    patches = [["red"] * 4, ["navy", "navy", above, "navy"], ["gold", left, "gold", "gold"]]
    patches.append([above, "sage", "sage", left])
    shapes = Page(run(patches, "--grid", "2x2", "--no-turns").stdout).shapes
    blaming = [at for at, shape in enumerate(shapes) if " on the left" in str(shape.value)]
    assert any(f"{above} above and {left} on the left" in shapes[at].value for at in blaming)
    for at in blaming:
        box, _, detail = shapes[at - 2 : at + 1]
        assert right_end(detail) < box.x + box.size("width") / 2, (detail.value, right_end(detail))


def check_names(names):
    check_legend(run([[name] * 4 for name in names], "--grid", "1x1").stdout, names)


def check_every_character():
    """Spaces in a row would be tidied, so those go between letters."""
    for piece in [*VISIBLE, " W"]:
        names = [f"{number}{piece * 150}" for number in (1, 2)]
        check_names(names)
        check_captions(*names)


def check_drawn_names():
    rng = random.Random(1)
    for _ in range(100):
        chars = rng.sample(VISIBLE, rng.randint(1, 10))
        count, longest = rng.randint(1, 30), rng.choice([5, 20, 60])
        words = ["".join(rng.choices(chars, k=rng.randint(1, longest))) for _ in range(count)]
        check_names([f"{at} {word}" for at, word in enumerate(words)])


def check_long_rows():
    """These are shrunk so far that the rounding of their scale matters."""
    for count in range(1000, 2000, 200):
        check_names([f"{at} {'W' * 200}" for at in range(count)])


check_capitals()
check_every_character()
check_drawn_names()
check_long_rows()
