# Watching a search backtrack

This command helps a computing teacher show backtracking, the method of trying a choice and undoing
it when you're stuck. You give it square quilt patches, which have a fabric on each side, and a grid.
It searches for a way to place and turn them so that no matching fabrics touch. It then draws the
quilt beside its growing search tree, as an animated SVG or as slides for a lesson. Each retreat shows
its cause, and long dead ends are condensed into summaries to fit the time that you choose.

## Make an animation
Write a patch on each line of a file, as its top, right, bottom and left fabrics. The patches are
lettered from A, and a `#` and a space start a comment. These are the nine in examples/sampler.txt:

    # top   right  bottom  left
    navy    red    navy    gold   # A
    gold    gold   red     navy   # B
    navy    red    red     red    # C
    red     red    sage    red    # D
    gold    red    navy    red    # E
    red     red    red     red    # F
    red     red    gold    navy   # G
    navy    navy   red     red    # H
    red     gold   red     sage   # I

From the top of this project, build the command, and then run it on that list with a 3x3 grid.

    stet build
    tmp/main examples/sampler.txt --grid 3x3 --time 90s --out tmp/sampler.svg

It reports how the search ended, and how many of its steps the animation shows one by one. A step
places a patch or takes one back.

    Finished in 1,387 steps. Every square is filled, and no matching fabrics touch.
    45 shown + 1,342 summarized = 1,387 steps

Open tmp/sampler.svg in a browser, and reload it to watch again.

A search can end in two other ways. The first command below tries everything, and reports **No layout
exists.** The second stops at its step limit and reports **Undecided**, since a layout may still exist.

    tmp/main examples/impossible.txt --grid 3x2 --out tmp/impossible.svg
    tmp/main examples/sampler.txt --grid 3x3 --limit 500 --out tmp/undecided.svg

### What the picture shows
- **The quilt** shows each patch arrive or leave. At a retreat, it marks the square where the search
  is stuck and the seams to blame. A patch's letter stays upright, and its arrowhead points to the
  side that was listed as its top.
- **The tree** has a row for each square, and a thick line for what's on the quilt now. A triangle
  stands for condensed dead ends. Point at a node to read why it failed.
- **The tray** has the options for the square in hand, with those that clash crossed out.
- **The legend** names each fabric beside its swatch.
- **The count** at the top adds the steps shown to the steps summarized.

The tree's trunk is the opening run of squares that each get one patch, which is never taken back.
On a grid of more than 12 squares, the tree is folded if the search retreats and the trunk has two or
more squares. Those squares then share one row, which fills up as they do. Any other tree keeps a row
for each square. This example has a folded tree:

    tmp/main examples/large.txt --grid 5x5 --out tmp/large.svg

## Make a lesson
To go at your own speed, save slides in place of the animation. Make them once, and look for steps
that are worth a question. A step's number is the total at the top of its slide. Then make them again,
and name those steps with `--ask`.

    tmp/main examples/sampler.txt --grid 3x3 --slides tmp/lesson
    tmp/main examples/sampler.txt --grid 3x3 --slides tmp/lesson --ask 8-9

The second command reports this, with your answer key at the end:

    Finished in 1,387 steps. Every square is filled, and no matching fabrics touch.
    47 shown + 1,340 summarized = 1,387 steps
    Saved 59 slides.
    Slide 9 asks step 8: Nothing fits square 8, so take back E.
    Slide 11 asks step 9: Place E turned 90° on square 7.

Open tmp/lesson/001.svg in a browser and click Next, or put the files in your own presentation.

- **The slides** are the opening, the ending, and each placement, retreat and summary that the
  animation would have. So `--time` and `--pace` choose how many there are, up to 999.
- **A question** is an extra slide, "What happens next?", just before its step. Its tray marks the
  options that were tried, and leaves the clashes to the class. Write step 1,200 as `1200`, since a
  comma divides steps.
- **Asking inside a summary** opens it, to show that step and the placement and retreat of each dead
  end around it. The rest stays summarized, except for a leftover of just two steps.
- **The folder** is made if it's missing, and the slides of an earlier run are replaced or removed.
  Anything else is yours, and so is a slide that you've edited. If one of those has a name that the
  lesson needs, the command names it and changes nothing.

The tree has one layout for the whole lesson, so its width and any folded row hint at what's to come.
So can the number of slides, even on a question.

## Start with a simpler search
For a class that's new to backtracking, add `--no-turns`. A square's options are then the unused
patches, once each, in the order listed. It works with all the other options, including slides.

    tmp/main examples/sampler.txt --grid 3x3 --no-turns --out tmp/first.svg

The tray starts with 9 options in place of 33, and the command reports this:

    Finished in 459 steps. Every square is filled, and no matching fabrics touch.
    47 shown + 412 summarized = 459 steps

If such a search runs out of options, it says **No layout exists without turning.** There may still
be one with some patches turned. To find out, run it again without `--no-turns`.

## Options
| Option | Meaning | Default |
|-|-|-|
| `--grid 4x3` | 4 columns and 3 rows | required |
| `--no-turns` | try each patch only as it's listed, with its first fabric at the top | patches are turned |
| `--time 2m` | how long the animation runs | 90s |
| `--limit 5000` | the most steps that the search may take | 100000 |
| `--pace 2s` | the least time for a placement. A retreat gets twice that, and a summary three times | 1s |
| `--out FILE` | where to save the SVG | it's printed |
| `--slides FOLDER` | save slides there, in place of the animation | |
| `--ask 8,40-42` | in the slides, ask the class about these steps | |

A longer time or a quicker pace shows more steps. The search keeps every step, at about 80 bytes
each, and ten million steps on 5x5 take 2 seconds.

## Write your own list
There can be more patches than squares. The search seldom has to retreat unless one fabric is on
about half of the sides, and it retreats further if an awkward patch comes late in the list.

To choose how a fabric looks, mention a color in its name, and one of dots, stripes, checks, zigzag,
crosses or plain. If a name has several words, divide the line with commas or put the name in quotes.

    red navy red gold
    red, navy checks, calico, red
    "red, dark" "navy checks" "print #2" gold

A list can be a spreadsheet's CSV file. The first line that has any names may be the headings
`top,right,bottom,left`, in any letter case. They're refused in another order, and on a later line
they're fabrics. Use no other title or headings, since a title of four words, or a row of four other
headings, is read as a patch.

The rest of this section has the fine points, which most lists don't need.

### Lines and comments
Commas divide a line if it has one outside quotes and comments, and otherwise spaces do. Tabs and
semicolons don't divide cells as commas do: a tab is just a space, and a semicolon is part of a name.

A line that begins with `#` is a comment. Elsewhere outside quotes, a `#` starts one if a space or the
line's end follows it, and is refused otherwise. So write `"print #2"` for a name, and `# old` for a
comment. Only a newline ends a line or a comment, and a word processor's soft line break doesn't.

### Which names are the same fabric
Letter case doesn't make another fabric. A list doesn't give its language, so `I`, `i`, `İ` and `ı` are
all one letter, and `KIRMIZI` is `Kırmızı`. That has a limit: Turkish words that differ only in that
dot, such as `kır` and `kir`, are one fabric too.

When names are compared, `“`, `”` and `„` count as `"`, and `‘` and `’` count as `'`, so `bird’s eye` is
`bird's eye`. Only those five marks count as curled. Others, such as `«` and `»`, are ordinary
characters, so `«red»` is another fabric than `red`. Any other accent or punctuation makes another
fabric too.

### Quotes
A name that begins with `"` runs to its closing quote, and within it `""` is one quote. It's refused
if that quote is missing, or if more of the name follows it. A quote later in a name, as in
`2" stripes`, is an ordinary character.

Only straight quotes go around a name, and some editors curl them unasked. So outside straight quotes
and comments, a line is refused if `“`, `”` or `„` begins a word: at the line's start, or after white
space or a comma. Elsewhere in a name they stay, as in `2” stripes`.

Where a line could be read both ways, the quotes win, so `red "a, b, c, d" gold sage` is divided by
its spaces. That has a limit. On a line with commas, a first name such as `dots 2 "`, with a space
before its quote, needs quotes itself if another quote follows it: `"dots 2 """`. Without them the
line is usually refused, but `dots 2 ", red, red, 2" dots` is read by its spaces, with no warning.

## Limits of the picture
- The tree's letters can be too small to read on a large grid, even if it's folded, when it has many
  rows or many dead ends side by side. A longer time can make the tree too small to read, even at 3x3.
- A large grid's animation can be slow to open in a browser.
- The legend shrinks to stay on one row. With Arial's widths, each name is whole, clear of the next
  swatch and on the page, and a caption that blames it fits its box. In another typeface, or a script
  other than Latin, a long name may run over.

## What's proved
The program turns the search into a list of shots, and then draws them. A shot is one moment of the
animation, or one slide: the opening, a placement, a retreat, a summary, a question or the ending.
The proofs cover the facts in each shot, for every puzzle. Reading your list and drawing those facts
are only tested. To read the rules themselves, start with src/legal.stet for quilts and
src/story.stet for shots.

- **The quilt.** After each step and each shot, no patch is used twice and no matching fabrics
  touch. That goes for a summary's faded patches too. The steps that are shown make the quilt that
  the solver had at that point.
- **The ending.** The last shot says "Finished" exactly when the grid is full. It says "No layout
  exists." only if no arrangement of the patches, in any turns, would do, and "No layout exists
  without turning." only if no arrangement without turns would. It says "Undecided" only at the
  limit. No other kind of shot has one of those headlines.
- **The limit.** The solver never passes it, and is undecided only when it has taken that many steps
  and isn't done. It says that no layout exists, with or without turning, exactly when it has tried
  and taken back every option for square 1.
- **The count.** Each step is shown or is in exactly one summary. The totals of steps shown and
  summarized are right at each shot, and at the end they add up to the steps taken.
- **Placements.** Each is the next option that fits, in the order listed. At each placement and
  retreat, the numbers of options that fit, and that clash above, on the left or on both sides, are
  right.
- **Retreats.** A patch is only taken back when every option that fits the next square has been
  tried, and no finished quilt begins with what's there. An option that's listed as tried really
  was, and leads to no finished quilt. The rule for which neighbors to blame picks just those that
  some option clashes with. That the caption and the marks follow it is only tested.
- **Summaries.** Each is one or more whole dead ends, which leave the quilt as it was. It's right
  about how many steps and retreats they took, which options began them and how far they got. Its
  faded patches were really tried. The search really was stuck on the square that it names, because
  of those fabrics and that many times, and was stuck in no other way more often.
- **No turns.** With `--no-turns`, no shot has a turned patch, whether it's placed, taken back, faded
  or listed as tried, and the numbers count each unused patch once. The rules above then speak only
  of unturned patches, so a dead end may be one that turning would get out of.
- **The time.** The animation's shots follow one another with no gap or overlap, and end at the
  running time.
- **Questions.** Each asked step is shown, just after a question, and there are no other questions.
  A question adds nothing to the count, and has the square and the tried options from before its
  step. That it doesn't give away its answer is only tested.
- **The folder.** Saving a slide never replaces a file, and a file is only removed after the program
  has taken it for an unchanged slide. Telling those from your own files is only tested.

The proofs are about runs that finish. That the program doesn't hang or panic is only tested, and
indexes and arithmetic that the compiler can't prove safe are checked as it runs.

## What's only tested
- **Before the search,** the program reads the options and the patches, with their headings, quotes
  and comments, decides which names are the same fabric, and passes them on. The proofs take the
  result as given.
- **The choices** are which dead ends to condense, which attempts a fast forward shows, and how the
  time is shared among the shots, including `--pace`. Tests also check that a question opens no more
  than it has to.
- **After the shots** come the rest of the wording, the report on standard error, the tree's shape
  and its folding, and all of the drawing and its timing. That includes the answer key, and the words
  and numbers of a summary's caption. Only tests check that a slide's file tells nothing of later
  steps, nor a question's of its answer, and that `--no-turns` draws each patch once in the tray and
  draws none turned.
- **Saving** relies on tests to show that `--out` doesn't replace the list of patches, that a slide is
  told from any other file by the checksum at its end, and that no old slide is left. The refusals are
  only tested too.

The solver is also compared with a plain recursive one. test/animation.py, which needs Python 3,
reads the SVG itself, for the examples above and 102 made-up puzzles of up to 20 squares, 30 of them
with `--no-turns`. It compares the captions, the quilt, the tray, the tree and the timeline with a
search of its own, including when each mark comes and goes. It checks that no letter is turned, and
that those in the 5x5 example's tree are at least 9 pixels, on a page that's 1280 wide.
test/slides.py reads every slide of 54 lessons in the same way, 26 of them with `--no-turns`, and
works out for itself which there should be. test/widths.py measures names in the legend and in captions
by a table of Arial's widths. None uses a browser, so nothing tests how one plays the file or follows
a link, or how a presentation program draws a slide.

## Work on the code
NOTES.md has the rules that must always hold, and the smaller ones that this page leaves out. This
runs the proofs, and then all of the tests:

    stet prove --thorough
    stet test --thorough --scripts

A run starts in src/main.stet, and goes through these modules in src.

| Stage | Modules |
|-|-|
| Reading the list and `--ask` | reading, cells, spelling, asking |
| Searching | quilt, search |
| Turning the steps into shots | condense, digest, filming, storyboard |
| Drawing the page | page, captions, legend, quilt_panel, tray, tree_panel |
| What the panels draw with | tree, tree_rows, heading, fabrics, looks, motion, svg |
| Saving slides | folder |

A module's tests are beside it, and its longer proofs are in src/proofs. The tests of the whole command
are in src/command, with a file for each subject. The scripts in test run the built program, and
test/checks has what they check of each panel.
