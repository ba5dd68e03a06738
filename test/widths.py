#!/usr/bin/env python3
"""Measures the fabrics' names in what the built program draws, with Arial's widths."""
import os
import pathlib
import subprocess

import picture
from picture import only

PAGE_WIDTH = 1280

# In thousandths of the font's size.
ARIAL = {
    char: width
    for width, chars in {
        191: "'",
        222: "ijl",
        260: "|",
        278: " !,./:;I[\\]ft",
        333: "()-`r",
        334: "{}",
        355: '"',
        389: "*",
        469: "^",
        500: "Jcksvxyz",
        556: "#$0123456789?L_abdeghnopqu",
        584: "+<=>~",
        611: "FTZ",
        667: "&ABEKPSVXY",
        722: "CDHNRUw",
        778: "GOQ",
        833: "Mm",
        889: "%",
        944: "W",
        1015: "@",
    }.items()
    for char in chars
}


def right_end(text):
    return text.x + text.scale * text.size("font-size") * sum(ARIAL[char] for char in text.value) / 1000


def left_edge(box):
    return box.x - box.scale * box.size("width") / 2


def run(patches, *options):
    listing = "".join(",".join('"' + name.replace('"', '""') + '"' for name in sides) + "\n" for sides in patches)
    command = [os.environ["PROGRAM"], "-", *options]
    return subprocess.run(command, input=listing.encode(), capture_output=True, check=True)


def check_legend(source, names):
    """Each name is whole, and ends before the next swatch or the edge of the page."""
    shapes, _ = picture.read(source)
    swatches = [box for box in only(shapes, "box") if box.element.get("fill").startswith("url(#fabric")]
    labels = only(shapes, "text")[1 : 1 + len(swatches)]  # The first is the title.
    assert [label.value for label in labels] == names
    for label, limit in zip(labels, [*map(left_edge, swatches[1:]), PAGE_WIDTH]):
        assert right_end(label) < limit, (label.value, right_end(label), limit)


def check_capitals():
    for stem in ["MOONLIT MEADOW WOVEN", "W" * 20, "W" * 200]:
        names = [f"{stem} 1", f"{stem} 2", "red", "navy"]
        animation = run([names], "--grid", "1x1")
        assert animation.stderr.startswith(b"Finished in 1 step.")
        check_legend(animation.stdout, names)
        run([names], "--grid", "1x1", "--slides", "lesson")
        check_legend(pathlib.Path("lesson/001.svg").read_bytes(), names)


check_capitals()
