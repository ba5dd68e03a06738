"""The key that the tray and the tree each have in their heading."""
from picture import FOREVER, nearest, only


def check_key(shapes, meanings):
    """Each badge in a panel's key is just to the left of what it means, which is always shown."""
    for words, kind in meanings.items():
        [label] = [text for text in shapes if text.value == words]
        assert label.span == (0, FOREVER), words
        assert nearest(only(shapes, "cross", "u-turn"), label.at).kind == kind
