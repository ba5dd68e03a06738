"""The words and numbers in each shot's caption."""
import collections
import re

from checks import seen
from film import blame, letter, name
from model import LEFT, TOP
from picture import numbers, only


def check_placement_caption(film, shot):
    assert shot.headline == f"Place {name(shot.after[-1])} on square {len(shot.after)}.", shot
    total, fit = len(film.options(shot.before)), film.fit_count(shot.before)
    ruled_out = [total - fit, total] if fit < total else []
    attempt = [len(film.tried(shot)) + 1, fit] if fit > 1 else []
    assert numbers(shot.detail) == ruled_out + attempt, shot


def check_retreat_caption(film, shot):
    fit, culprits = film.fit_count(shot.before), film.culprits(shot.before)
    assert numbers(shot.headline) == [len(shot.before) + 1], shot
    assert shot.headline.endswith(f"take back {letter(shot.before[-1])}."), shot
    assert shot.headline.startswith("Nothing fits") == (fit == 0), shot
    opening = {0: "Every option clashes", 1: "The only option", 2: "Both options"}
    assert shot.detail.startswith(opening.get(fit, f"All {fit} options")), shot

    clashes, parts = list(film.options(shot.before).values()), []
    for side, fabric in culprits.items():
        if {side} in clashes:
            parts.append(f"{clashes.count({side})} with the {blame({side: fabric})}")
    if {TOP, LEFT} in clashes:
        both = "both" if len(parts) == 2 else f"both {blame(culprits)}"
        parts.append(f"{clashes.count({TOP, LEFT})} with {both}")
        seen.add("retreat: clash on both sides")
    assert shot.detail.partition(": ")[2].rstrip(".") == ", ".join(parts), shot
    seen.add("retreat: all tried" if fit else "retreat: nothing fits")


def named_snag(shot):
    square, culprits = re.search(r"at square (\d+) because of (.*?)\.", shot.detail).groups()
    return int(square) - 1, culprits


def counted(count, noun):
    return f"{count:,} {noun}" + ("" if count == 1 else "s")


def check_summary_caption(film, shot):
    """Every word is accounted for, so a summary can say nothing that isn't checked against its steps."""
    square, steps = len(shot.before), counted(len(shot.layouts) - 1, "step")
    assert shot.after == shot.before and all(len(layout) >= square for layout in shot.layouts), shot
    if len(shot.branches) == 1:
        branches = f"{name(shot.branches[0])} on square {square + 1} is a dead end"
    else:
        branches = f"{len(shot.branches)} options for square {square + 1} are dead ends"
    assert shot.headline == f"Fast forward {steps}: {branches}.", shot

    snags, snag = film.snags(shot), named_snag(shot)
    assert snags[snag] == max(snags.values()), (shot, snags)
    nothing_fit = sum(snags.values())
    share = f"{snags[snag]:,} of them " if len(snags) > 1 else ""
    detail = f"Nothing fit {counted(nothing_fit, 'time')}, {share}at square {snag[0] + 1} because of {snag[1]}."
    if others := len(shot.retreats) - nothing_fit:
        detail += f" {counted(others, 'more retreat')} had nothing left to try."
    assert shot.detail == detail, (shot.detail, snags)

    by_square = collections.Counter(at for at, _ in snags.elements())
    cases = {
        "a tie": list(snags.values()).count(snags[snag]) > 1,
        "other fabrics on the same square": by_square[snag[0]] > snags[snag],
        "stuck more often on another square": by_square[snag[0]] < max(by_square.values()),
        "a share with a comma": "," in share,
    }
    seen.update(f"summary: {case}" for case, is_met in cases.items() if is_met)
    seen.add("summary: one branch" if len(shot.branches) == 1 else "summary: several branches")
    seen.add("summary: one snag" if len(snags) == 1 else "summary: several snags")
    if snag[0] > film.columns and snag[0] % film.columns and " and " not in snag[1]:
        seen.add("summary: an innocent neighbor")


def check_step_caption(film, shot):
    """The caption of a shot that shows a step, or summarizes some."""
    checks = {
        "placement": check_placement_caption,
        "retreat": check_retreat_caption,
        "summary": check_summary_caption,
    }
    checks[shot.kind](film, shot)


def check_captions(film):
    for shot in film.shots[1:-1]:
        check_step_caption(film, shot)

    last = film.shots[-1]
    assert last.headline.startswith(film.ending), last
    assert numbers(last.headline + last.detail)[-1] == len(film.history) - 1, last
    assert film.report.startswith(f"{last.headline} {last.detail}\n"), film.report
    words = " ".join(f"{text.value} {text.tip}" for text in only(film.shapes, "text"))
    assert ("No layout" in words) == film.ending.startswith("No layout exists")
    assert ("No layout exists." in words) == (film.ending == "No layout exists")
