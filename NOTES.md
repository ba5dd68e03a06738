# Notes

## Rules that must always hold
1. No patch is on the quilt twice.
2. A finished quilt fills the grid, and has no matching fabrics touching.
3. Every step that the solver took is shown or summarized exactly once, so the two counts add up to
   the steps taken. That goes for the animation, and for slides whatever is asked.
4. The ending that students are told is the real one. They're told that no layout exists only if none
   does. Reaching the step limit is never presented as that, and nor is running out of options with
   `--no-turns`.
5. The reason given for a retreat is the real one, and every number and reason in a summary is true
   of the steps that it stands for, in the animation and on slides.
6. The solver takes no more steps than the limit, and the animation lasts the running time.
7. The puzzle that's solved is the one that was written: no patch is added, and no name is split or
   cut short without a refusal, beyond a comment as README.md describes it.
8. Putting quotes around names, or headings above the list, never changes the animation.
9. Curling all of a list's quotes and apostrophes never gives a different puzzle without a refusal.
10. Wherever a patch is at rest, its letter is upright.
11. With `--no-turns`, no patch is ever shown turned: on the quilt, faded in a summary, in the tree or
    in the tray.
12. Nothing in a slide's file tells of later steps or the ending, even hidden or when pointed at, so a
    question never gives away its answer. What a slide shows is written the same way, whatever happens
    to it later. Only two things may hint, even on a question: the number of slides, and the tree's
    layout, where a patch in the folded row is never taken back, and a tree that has reached the
    right edge gets no more branches.
13. The folder of slides never mixes two lessons after a successful run, no file of the teacher's own
    is ever lost, and a refusal changes nothing. The program's own files are just the unchanged slides
    under any name from 001.svg to 999.svg, even if she copied one there. A slide that she has edited
    is hers, and so is a link or a folder, wherever it leads.

## Other rules

### Reading the list
- Empty cells are skipped, and so is `""`. Spacing is tidied inside quotes as it is outside them, and
  invisible characters beside the quotes are ignored.
- A curly quote begins a word even if invisible characters come before it. On a line with commas, a
  pair of straight quotes in the middle of a name doesn't excuse one: the whole name needs quotes.
- Until a line's first dividing comma, a word that begins with a quote is a quoted name if the quote
  is closed.
- Names that differ only in spacing or invisible characters are the same fabric, so "Sea foam" is
  "seafoam". A fabric is shown as it was first spelled.
- Fewer patches than squares is a mistake in the input, and no animation is made.

### The search
- Squares are filled in reading order. Patches are tried in the order listed, each turning clockwise.
- Corners don't touch: only two sides that share a seam do.
- A turn that looks like an earlier one of the same patch isn't an option. Two identical patches are
  both tried, as a plain backtracker would. Patches are never flipped over.
- An option that clashes is crossed out without a step, and is counted separately.
- A search that settles the question on its last allowed step isn't undecided.

### Summaries and time
- A summary's dead ends are in a row on the same square. Placements that are never taken back are
  always shown.
- A summary names the square and the fabrics that it was stuck on most, or the first such if there's a
  tie. If it was stuck in other ways too, it says how many times were on that square with just those
  fabrics to blame, as in "Nothing fit 3 times, 1 of them at square 6".
- Time goes first to the way down to the first retreat. Two thirds of what's left goes to the shortest
  dead ends, and the rest to splitting up the longest.
- A search that needs less than the running time is slowed to fill it. If the time is too short even
  when condensed, the animation is faster than the pace, and the command says so.

### The picture
- The animation plays once and holds its last frame, which is also what a still viewer shows.
- Different fabrics never get both the same color and the same print, even if their names ask for
  that: the first that names both has them. A name's color is the first one that it mentions.
- With `--no-turns`, the opening tells students that no patch is turned. "Nothing fits" and "dead end"
  then speak of the patches as they're listed. Each patch keeps its usual place in the tray.
- In an undecided search, the tree's trunk is what wasn't taken back before the limit.
- On a placement's slide, the tray still has the patch, with a ring around the turn that was chosen.
- On slides, each node of the tree is above its first child, and not centered over them all, since
  that would show whether another is coming.

### The command
- The result goes to standard error. The exit code is 0 for all three endings, 2 for bad input, and
  3 if the SVG or the slides can't be written.
- `-` reads the patches from standard input, and `--out` may not be the list of patches or an exact
  copy of it, however the list comes in.
- `--ask` takes only digits, commas and dashes, with no spaces.
- The old slides are removed before the new ones are saved, so a run that fails partway can leave
  part of a lesson. Two runs on the same folder take turns.
- A very large animation isn't refused. A limit of 50 million steps can take 4 GB of memory, and
  `--time 10m --pace 10ms` can write an SVG of 200 MB. Each slide draws every patch, so a lesson with
  a thousand patches can fill 4 GB.
