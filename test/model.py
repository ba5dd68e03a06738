"""A plain search, written from the spec, for animation.py and slides.py to compare the SVGs with."""

TOP, RIGHT, BOTTOM, LEFT = range(4)


def turned(sides, turn):
    return tuple(sides[(side - turn) % 4] for side in range(4))


def options(patches, columns, layout, allows_turns):
    """Maps each option for the next square to the sides on which it clashes."""
    faces = [turned(patches[patch], turn) for patch, turn in layout]
    square, found = len(layout), {}
    for patch in sorted(set(range(len(patches))) - {patch for patch, _ in layout}):
        for turn in range(4) if allows_turns else [0]:
            face = turned(patches[patch], turn)
            if any(face == turned(patches[patch], earlier) for earlier in range(turn)):
                continue
            found[patch, turn] = set()
            if square >= columns and faces[square - columns][BOTTOM] == face[TOP]:
                found[patch, turn].add(TOP)
            if square % columns and faces[square - 1][RIGHT] == face[LEFT]:
                found[patch, turn].add(LEFT)
    return found


def search(patches, columns, rows, limit, allows_turns):
    """Returns how the search ends, and the layout after each number of steps."""
    history = [[]]

    def fill(layout):
        if len(layout) == columns * rows or len(history) > limit + 1:
            return True
        for choice, clashes in options(patches, columns, layout, allows_turns).items():
            if not clashes:
                history.append(layout + [choice])
                if fill(history[-1]):
                    return True
                history.append(layout)
        return False

    failure = "No layout exists" if allows_turns else "No layout exists without turning"
    ending = "Finished" if fill([]) else failure
    return ("Undecided" if len(history) > limit + 1 else ending), history[: limit + 1]


def neighbors(patches, columns, layout):
    """Maps the next square's sides to the fabrics that they would touch."""
    faces = [turned(patches[patch], turn) for patch, turn in layout]
    row, column = divmod(len(layout), columns)
    found = {TOP: faces[-columns][BOTTOM]} if row else {}
    return {**found, LEFT: faces[-1][RIGHT]} if column else found


def culprits(patches, columns, layout, allows_turns):
    """The neighbors that some option clashes with."""
    sides = set().union(*options(patches, columns, layout, allows_turns).values())
    return {side: fabric for side, fabric in neighbors(patches, columns, layout).items() if side in sides}


def tried(history):
    """What has been placed on the next square and taken back, since the last patch went on."""
    square, found = len(history[-1]), []
    for earlier, later in reversed(list(zip(history, history[1:]))):
        if len(earlier) < square:
            break
        if len(later) == square:
            found.insert(0, earlier[-1])
    return found


def trunk(history):
    """How many of the opening squares each get one patch, which is never taken back."""
    placed = [len(later) for earlier, later in zip(history, history[1:]) if len(later) > len(earlier)]
    size = 0
    while placed.count(size + 1) == 1 and len(history[-1]) > size:
        size += 1
    return size
