# Watching a search backtrack

A command for teaching backtracking. It places and turns quilt patches so that no matching fabrics
touch, and writes an animated SVG of the quilt beside its growing search tree. Each retreat shows
its cause, and long dead ends are condensed to fit the running time that you choose.

    stet build
    tmp/main examples/sampler.txt --grid 3x3 --time 90s --out tmp/sampler.svg
    tmp/main examples/impossible.txt --grid 3x2 --out tmp/impossible.svg
    tmp/main examples/sampler.txt --grid 3x3 --limit 500 --out tmp/undecided.svg

Those are the three ways that a search can end: **finished**, **no layout exists**, and
**undecided** at the step limit. Open the SVG in a browser, and reload it to watch again.

| Option | Meaning | Default |
|-|-|-|
| `--grid 4x3` | 4 columns and 3 rows | required |
| `--time 2m` | how long the animation runs | 90s |
| `--limit 5000` | the most steps, where a step places a patch or takes one back | 100000 |
| `--pace 2s` | the least time for a placement. A retreat gets twice that, and a summary three times | 1s |
| `--out FILE` | where to save the SVG | it's printed |

A longer time or a quicker pace shows more steps. On a large grid, such as 5x5, the tree gets small.
The search keeps every step, at about 80 bytes each, and ten million steps on 5x5 take 2 seconds.

## The patches
Write a patch on each line, as its top, right, bottom and left fabrics. They're lettered from A.

    # Use commas if a name has several words.
    red navy red gold
    red, navy checks, calico, red

A name may mention a color, and one of dots, stripes, checks, zigzag, crosses or plain. There can be
more patches than squares. The search seldom has to retreat unless one fabric is on about half of
the sides, and it retreats further if an awkward patch comes late in the list.

## The picture
- **The quilt** shows each patch arrive or leave. At a retreat, it marks the square where the search
  is stuck and the seams to blame.
- **The tree** has a row for each square, and a thick line for what's on the quilt now. A triangle
  stands for condensed dead ends. Point at a node to read why it failed.
- **The tray** has the options for the square in hand, with those that clash crossed out.
- **The count** at the top adds the steps shown to the steps summarized.

## What's proved
These hold for every puzzle. The rules are stated apart from the solver, in src/legal.stet.
- After each step, no patch is used twice and no matching fabrics touch.
- The solver ends as "finished" exactly when the grid is full.
- It ends as "no layout exists" only if no arrangement of the patches, in any turns, would do.
- It never passes the step limit, and ends as "undecided" only when it has taken that many steps.
- Each step is shown or is in exactly one summary, and the two totals add up to the steps taken.

## What's only tested
Reading the patches, the order of the search, the counts of eliminated options, the causes given for
retreats, the choice of what to condense, the timing, and all the wording and drawing. The solver is
compared with a plain recursive one. test/animation.py, which needs Python 3, steps through the SVG
itself and compares each shot's quilt, crosses, counts and ending with a search of its own.
