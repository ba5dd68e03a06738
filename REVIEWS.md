# Reviews

## 2027-01-09, at f4633be
Two bugs, both to do with fabric names. I found none in the search, the counts or `--no-turns`.

### Bugs
1. **A Turkish name in capitals is a different fabric.** Run this list with `--grid 2x1`:

       Kırmızı,Kırmızı,Kırmızı,Kırmızı
       KIRMIZI,KIRMIZI,KIRMIZI,KIRMIZI

   The right answer is "No layout exists." Both are the word for red, and NOTES.md says that names
   which differ only in case are the same fabric. The program says "Finished in 2 steps. Every
   square is filled, and no matching fabrics touch." `İpek` and `ipek` do the same, while `Weiß`
   and `WEISS` are rightly one fabric.

2. **The legend hides the end of a long name in capitals.** Run this list with `--grid 1x1`, and
   open the SVG in Chromium, whose typeface here is Liberation Sans, with Arial's widths:

       MOONLIT MEADOW WOVEN 1, MOONLIT MEADOW WOVEN 2, red, navy

   The legend should show each name whole, since the captions blame fabrics by name. But the next
   swatch covers each number, so two fabrics both read "MOONLIT MEADOW WOVEN", though the row is
   half empty. Slides are the same. `KONA COTTON GOLD` is long enough to lose part of a letter.

### For the owner to decide
Each of these was seen, and may be as intended. None gives a warning.

A different puzzle is solved:
- **Other headings become a patch.** With `Top fabric,Right fabric,Bottom fabric,Left fabric` above
  examples/impossible.txt, 3x2 is "Finished in 40 steps". `north,east,south,west` is a patch too,
  and so is the second row of headings when two CSV files are joined.
- **Curly quotes aren't quotes.** `“red” “red” “red” “red”` beside `red red red red` is "Finished"
  at 2x1, and `“sea foam” red red` is a patch with the fabrics `“sea` and `foam”`. `bird's eye` and
  `bird’s eye` are two fabrics. An editor may put these in unasked.
- **A row whose first fabric begins with `#` is dropped.** `#1 calico,navy,gold,sage` above two
  all-red patches gives "No layout exists." at 2x1. And `print # 1` and `print # 2` at the ends of
  rows are both `print`.
- **A row with a missing fabric can pass.** `red,,gold,sage,torn` takes its note as the left side.
  With tabs between cells, a row of just `sea foam`, `navy` and `gold` is four fabrics.
- **Some lines are split at their spaces.** That's so for `navy dots;red dots;gold dots;sage`, from
  a CSV file with semicolons, and for README.md's `dots 2 ", red, red, 2" dots`.

Something is lost:
- `grep -v '^#' mine.txt | tmp/main - --grid 3x3 --out mine.txt` replaces the list with the SVG,
  since what came in isn't an exact copy of it.
- A slide that she copies to 101.svg to keep it is removed by the next run.
- A run that's killed leaves part of the new lesson and none of the old. It can also leave a hidden
  `.saving~` file, which a later, shorter lesson doesn't clear.
- `--ask 8 --ask 9` asks only about step 9.

In class:
- **The number of slides can give away an answer,** against rule 10, though the ticket asked for
  that number. With the sampler and `--ask 11`, the question is about the last square, and says
  "Slide 12 of 61". A placement there would end the lesson, so it has to be a retreat.
- **A longer time makes the tree unreadable, even at 3x3.** The sampler's letters there are 10
  pixels at 90s, 5.7 at 3m and 3.4 at 5m. README.md warns of this only for large grids.
- The tray's mark for "already tried" covers the patch's letter. With `--no-turns` there's no other
  turn beside it to read the letter from.

### What I tried
- About 3,000 random puzzles of up to 20 squares, most with `--no-turns`, and 1,000 lessons, against
  the separate search in test/. All agreed. Those checks don't reach past 26 patches, a tree with
  unlabeled rows or a running time of 1s, so I left such runs out.
- Frames and slides in Chromium, including a folded tree and a pace of 1ms. I didn't try another
  browser or a presentation program.
- About 70 odd lists, with markup, control characters, other encodings and line endings, and the
  program's own SVG. The options in other orders, and at their extremes.
- Three runs on one folder at once, runs that were killed, a slide cut short, a full disk on
  standard output, and `--out` reaching the list by a link or a pipe.
- Ten million steps, a 100x100 grid and 80,000 fabrics. Each took under 5 seconds.
