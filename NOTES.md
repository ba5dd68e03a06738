# Notes

## Open questions about the spec
- **Does rule 17 cover the marks that editors use for other languages?** Some turn `"` into `«` and
  `»`, or an opening `'` into `‚`. The ticket lists just `“ ” „ ‘ ’`, and says that other punctuation
  still counts. So here `«red»` is another fabric than `red`, with no refusal.

## Rules that must always hold
1. No patch is on the quilt twice.
2. A finished quilt fills the grid, and has no matching fabrics touching.
3. The steps shown plus the steps summarized equal the steps that the solver took.
4. Students are told that no layout exists only if none does. Reaching the step limit is never
   presented as that, and nor is running out of options with `--no-turns`.
5. The reason given for a retreat is the real one.
6. The solver takes no more steps than the limit, and the animation lasts the running time.
7. The puzzle that's solved is the one that was written: no patch is added, and no name is split or
   cut short without a refusal, beyond a comment as README.md describes it.
8. Putting quotes around names, or headings above the list, never changes the animation.
9. Wherever a patch is at rest, its letter is upright.
10. A question never gives away its answer. Apart from the tree's layout and the number of slides,
    nothing on it tells whether a patch will be placed or taken back, or which will be placed.
11. Slides are as truthful as the animation, whatever is asked: every step is shown or summarized
    exactly once, and each reason and ending is real.
12. Apart from the tree's layout and the number of slides, nothing in a slide's file tells of later
    steps or the ending, even hidden or when pointed at. What it shows is written the same way,
    whatever happens to it later.
13. The folder of slides never mixes two lessons after a successful run, and no file of the teacher's
    own is ever lost. A slide that she has edited is her own file. A refusal changes nothing.
14. With `--no-turns`, no patch is ever shown turned: on the quilt, faded in a summary, in the tree or
    in the tray.
15. `--no-turns` has no effect on an animation, a slide or a report that's made without it.
16. Every number and reason in a summary is true of the steps that it stands for.
17. Curling all of a list's quotes and apostrophes never gives a different puzzle without a refusal.

## Other rules
- A step is placing a patch or taking one back. An option that clashes is crossed out without a
  step, and is counted separately.
- The running time is the animation's. The step limit is what bounds the solver.
- Corners don't touch: only two sides that share a seam do.
- Empty cells in the list are skipped, and so is `""`. Spacing is tidied inside quotes as it is
  outside them, and invisible characters beside the quotes are ignored.
- A curly quote begins a word even if invisible characters come before it. On a line with commas, a
  pair of straight quotes in the middle of a name doesn't excuse one: the whole name needs quotes.
- On a line that reads both by its spaces and by its commas, the quotes win: until the first dividing
  comma, a word that begins with a quote is a quoted name if the quote is closed.
- A very large animation isn't refused. A limit of 50 million steps can take 4 GB of memory, and
  `--time 10m --pace 10ms` can write an SVG of 200 MB. Each slide draws every patch, so a lesson with
  a thousand patches can fill 4 GB.
- Squares are filled in reading order. Patches are tried in the order listed, each turning clockwise.
- A turn that looks like an earlier one of the same patch isn't an option. Two identical patches are
  both tried, as a plain backtracker would. Patches are never flipped over.
- With `--no-turns`, the opening tells students that no patch is turned. "Nothing fits" and "dead end"
  then speak of the patches as they're listed. Each patch keeps its usual place in the tray.
- A search without turns that runs out of options says "No layout exists without turning.", and
  doesn't search again with turns.
- A search that settles the question on its last allowed step isn't undecided.
- Fewer patches than squares is a mistake in the input, and no animation is made.
- Fabric names that differ only in case, spacing or invisible characters are the same fabric, so
  "Sea foam" is "seafoam". Accents and punctuation count, apart from the curls of quotes and the dot
  of an i, as README.md says. A fabric is shown as it was first spelled.
- Different fabrics never get both the same color and the same print, even if their names ask for
  that: the first that names both has them. A name's color is the first one that it mentions.
- A summary is one or more whole dead ends in a row on the same square. Placements that are never
  taken back are always shown.
- A summary names the square and the fabrics that it was stuck on most, or the first such if there's a
  tie. If it was stuck in other ways too, it says how many times were on that square with just those
  fabrics to blame, as in "Nothing fit 3 times, 1 of them at square 6".
- Time goes first to the way down to the first retreat. Two thirds of what's left goes to the shortest
  dead ends, and the rest to splitting up the longest.
- In an undecided search, the tree's trunk is what wasn't taken back before the limit.
- A search that needs less than the running time is slowed to fill it. If the time is too short even
  when condensed, the animation is faster than the pace, and the command says so.
- The animation plays once and holds its last frame, which is also what a still viewer shows.
- The result goes to standard error. The exit code is 0 for all three endings, 2 for bad input, and
  3 if the SVG or the slides can't be written. `-` reads the patches from standard input, and `--out`
  may not be the list of patches or an exact copy of it, however the list comes in.
- On a placement's slide, the tray still has the patch, with a ring around the turn that was chosen.
- On slides, each node of the tree is above its first child, and not centered over them all, since
  that would show whether another is coming.
- Slides keep one layout for the tree, which may hint at what's to come, even on a question. A patch in
  the folded row is never taken back, and a tree that has reached the right edge gets no more branches.
- The number of slides may hint at what's to come, even on a question.
- An edited slide is refused if its name is needed, and otherwise stays beside the new lesson. An
  unchanged one is replaced or removed under any name from 001.svg to 999.svg, even if she copied it
  there.
- `--ask` takes only digits, commas and dashes, with no spaces. A comma always divides two steps.
- A link or a folder is never one of the slides, wherever it leads.
- The old slides are removed before the new ones are saved, so a run that fails partway can leave
  part of a lesson. Two runs on the same folder take turns.
