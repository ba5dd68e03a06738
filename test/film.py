"""A puzzle's animation, divided into shots, beside the model's search of the same puzzle."""
import collections
from dataclasses import dataclass

import model
import program
from model import LEFT, TOP
from picture import FOREVER, Page, numbers, only


@dataclass
class Shot:
    kind: str
    begin: int
    end: float
    headline: str
    detail: str
    first: int  # the steps that were taken before it
    layouts: list  # the model's layout as it begins, and after each of its steps

    @property
    def before(self):
        return self.layouts[0]

    @property
    def after(self):
        return self.layouts[-1]

    @property
    def branches(self):
        """What it places on the square where it begins."""
        steps = zip(self.layouts, self.layouts[1:])
        return [new[-1] for old, new in steps if old == self.before and len(new) > len(old)]

    @property
    def retreats(self):
        """The layouts that its steps retreat from."""
        steps = zip(self.layouts, self.layouts[1:])
        return [earlier for earlier, later in steps if len(later) < len(earlier)]

    @property
    def middle(self):
        return self.begin if self.end == FOREVER else (self.begin + self.end) // 2

    def covers(self, shape):
        """Whether the shape is on screen only within this shot."""
        return self.begin <= shape.begin and shape.end <= self.end


class Film(Page):
    """Makes the animation. `history` has the model's layout after each number of steps."""

    def __init__(self, patches, columns, rows, limit, seconds, allows_turns=True):
        self.patches, self.columns, self.rows, self.length = patches, columns, rows, 1000 * seconds
        self.fabrics = list(dict.fromkeys(fabric for sides in patches for fabric in sides))
        self.allows_turns = allows_turns
        self.ending, self.history = model.search(patches, columns, rows, limit, allows_turns)

        self.arguments = f"--grid {columns}x{rows} --limit {limit} --time {seconds}s".split()
        self.arguments += [] if allows_turns else ["--no-turns"]
        run = self.run()
        super().__init__(run.stdout)
        self.report = run.stderr.decode()
        self.shots = self.read_shots()

    def run(self, *options):
        """Runs the program on this puzzle, with any further options."""
        return program.run(map(" ".join, self.patches), *self.arguments, *options)

    def read_shots(self):
        """Follows the captions, and checks the count that's shown with each."""
        texts, shots, shown, summarized = only(self.shapes, "text"), [], 0, 0
        for headline, detail, account in zip(texts, texts[1:], texts[2:]):
            if " shown + " not in (account.value or ""):
                continue
            assert headline.span == detail.span == account.span
            first = shown + summarized
            if not shots:
                kind = "opening"
            elif account.end == FOREVER:
                kind = "ending"
            elif headline.value.startswith("Fast forward"):
                kind = "summary"
                summarized += numbers(headline.value)[0]
            else:
                is_longer = len(self.history[first + 1]) > len(self.history[first])
                kind = "placement" if is_longer else "retreat"
                shown += 1
            assert numbers(account.value) == [shown, summarized, shown + summarized], account.value
            layouts = self.history[first : shown + summarized + 1]
            shots.append(Shot(kind, *account.span, headline.value, detail.value, first, layouts))

        assert shots[-1].kind == "ending" and shown + summarized == len(self.history) - 1
        return shots

    def stays(self):
        """Each shown placement, with the shot that takes it back, if any does."""
        for at, shot in enumerate(self.shots):
            if shot.kind == "placement":
                later = (each for each in self.shots[at:] if each.after == shot.before)
                yield shot, next(later, None)

    def options(self, layout):
        return model.options(self.patches, self.columns, layout, self.allows_turns)

    def face(self, choice):
        return model.turned(self.patches[choice[0]], choice[1])

    def fit_count(self, layout):
        return sum(not sides for sides in self.options(layout).values())

    def culprits(self, layout):
        return model.culprits(self.patches, self.columns, layout, self.allows_turns)

    def tried(self, shot):
        return model.tried(self.history[: shot.first + 1])

    def snags(self, shot):
        """Counts a summary's retreats where nothing fit, by their squares and their culprits."""
        stuck = [layout for layout in shot.retreats if self.fit_count(layout) == 0]
        return collections.Counter((len(layout), blame(self.culprits(layout))) for layout in stuck)

    def fabric(self, element):
        return self.fabrics[numbers(element.get("fill"))[0]]


def letter(choice):
    return chr(ord("A") + choice[0])


def name(choice):
    return letter(choice) + (f" turned {90 * choice[1]}°" if choice[1] else "")


def blame(culprits):
    places = {TOP: "above", LEFT: "on the left"}
    return " and ".join(f"{fabric} {places[side]}" for side, fabric in culprits.items())
