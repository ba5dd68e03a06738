# Reviews

## 2027-01-09, second review, at ce140e8
Two more bugs, both small. The code hasn't changed, so the first review's two, below, still stand.

### Bugs
1. **A summary says "most often" of something that wasn't.** Run this list with
   `--grid 3x2 --no-turns --slides lesson`:

       navy red gold gold
       red red red red
       gold navy red red
       navy navy red red
       navy red red navy
       navy red red navy

   Slide 34 says "Nothing fit 3 times, most often at square 6 because of navy on the left." But
   nothing fit square 6 just once, and square 5 twice, as `--ask 36-43` shows. Each time had
   different fabrics to blame, so no cause was commoner than another either. The caption shouldn't
   call that one the commonest, since students take it for the reason that the dead ends failed.
   The quilt beside it says "stuck ×1", and the animation is the same.

   examples/impossible.txt with `--grid 3x2 --no-turns` has a plain tie. Slide 14 says "Nothing fit
   2 times, most often at square 4", for once at square 4 and once at square 5. Of 1,343 summaries
   of random puzzles, 101 said "most often" of a tie, and 17 named a square where nothing fit less
   often than at another. What README.md calls proved allows both.

2. **A slide's source tells which patches will be taken back.** Run the sampler with
   `--grid 3x3 --slides lesson --ask 8`, and read 009.svg as text. The tray's labels for A, B and C,
   which stay to the end, are each inside a `<g>`. Those for D, G, H and E, which are taken back
   later, aren't. They should all be written alike, since rule 12 says that a slide holds nothing of
   later steps, even hidden. The sign was right for all 2,614 such labels in six lessons made from
   examples/. It can answer a question too, against rule 10: with `--ask 4`, slide 5 shows that C
   stays, so the next step is a placement. Nothing of it is visible in the picture.

### For the owner to decide
Each of these was seen, and may be as intended. None gives a warning.

A different puzzle is solved:
- **A comment can swallow the next patch.** Put a word processor's soft line break (U+2028 or a
  vertical tab) or a lone carriage return between `red red red red # A` and
  `navy navy navy navy # B`, with `red red red red # C` on a new line. B is lost, and 2x1 is
  "No layout exists."
- **A title of four words is a patch.** `Patches for Monday class` above two all-red patches is
  "Finished" at 2x1.
- **Some names that read the same are two fabrics.** That's so for `red` and full-width `ＲＥＤ`, and
  for `off-white` with a plain and a non-breaking hyphen. It's also so for `red` with U+FFFC, U+2800
  or a tag character after it, where the legend just says "red" twice.
- **Tabs don't divide a line that has a comma.** With tabs between `red, dark`, `navy, light`,
  `gold, pale` and `sage`, the fabrics are `red`, `dark navy`, `light gold` and `pale sage`.

In class:
- **Different fabrics can look alike.** `white dots` and `snow dots` can hardly be told apart, so a
  finished quilt seems to have a match. `light blue` and `dark blue` get the same blue. Colors that
  the program doesn't know get any free one: `mustard` was navy, and `charcoal` was gold.
- **The legend shrinks to stay on one row.** With 26 names such as `teal gingham`, on a 4x4 grid,
  its letters are 5 pixels.
- **A large animation can stall the browser,** even if its file is small. Chromium took 2 seconds to
  open a 12x12 one, 19 for 20x20, and 49 seconds and 7 GB for 24x24, whose file is 4 MB. A 30x30 one
  hadn't opened after five minutes. examples/impossible.txt at `--time 10m --pace 100ms` took 20
  seconds, and by then its first 14 had played.
- **The first dead end may be summarized before any retreat has been shown,** at the default time.
  examples/large.txt does that with `--grid 5x5 --no-turns`.

### What I tried
- What the first review left out: 1,000 random puzzles, most with 27 to 69 patches, on grids up to
  8x8 and 30x1, at times from 200ms to 4m. I compared their captions and counts, and the quilts and
  questions of 163 lessons, with a new search of my own. Apart from bug 1, all agreed. The tree and
  the tray at those sizes were only checked by eye, in a few pictures.
- Ten animations playing in real time in Chromium, five of them to the end. Every frame had just one
  caption, and the last frame held. Clicking Next went through all 55 slides of a lesson. There's no
  other browser or presentation program here.
- About 30 more odd lists, a CSV file with a million empty rows, and 30 ways to write the options.
- Folders reached by `..` and by links, and writes that fail partway. A failed `--out` keeps the old
  file. A failed `--slides` loses the old lesson, as NOTES.md says it may.
- Questions deep inside ten million steps, which took 4 seconds, and 100,000 steps on 100x100, which
  took 13.

## 2027-01-09, at f4633be
Two bugs, both to do with fabric names. I found none in the search, the counts or `--no-turns`.

### Bugs
1. **A Turkish name in capitals is a different fabric.** Run this list with `--grid 2x1`:

       Kırmızı,Kırmızı,Kırmızı,Kırmızı
       KIRMIZI,KIRMIZI,KIRMIZI,KIRMIZI

   The right answer is "No layout exists." Both are the word for red, and NOTES.md says that names
   which differ only in case are the same fabric. The program says "Finished in 2 steps. Every
   square is filled, and no matching fabrics touch." `İpek` and `ipek` do the same, while `Weiß`
   and `WEISS` are rightly one fabric.

2. **The legend hides the end of a long name in capitals.** Run this list with `--grid 1x1`, and
   open the SVG in Chromium, whose typeface here is Liberation Sans, with Arial's widths:

       MOONLIT MEADOW WOVEN 1, MOONLIT MEADOW WOVEN 2, red, navy

   The legend should show each name whole, since the captions blame fabrics by name. But the next
   swatch covers each number, so two fabrics both read "MOONLIT MEADOW WOVEN", though the row is
   half empty. Slides are the same. `KONA COTTON GOLD` is long enough to lose part of a letter.

### For the owner to decide
Each of these was seen, and may be as intended. None gives a warning.

A different puzzle is solved:
- **Other headings become a patch.** With `Top fabric,Right fabric,Bottom fabric,Left fabric` above
  examples/impossible.txt, 3x2 is "Finished in 40 steps". `north,east,south,west` is a patch too,
  and so is the second row of headings when two CSV files are joined.
- **Curly quotes aren't quotes.** `“red” “red” “red” “red”` beside `red red red red` is "Finished"
  at 2x1, and `“sea foam” red red` is a patch with the fabrics `“sea` and `foam”`. `bird's eye` and
  `bird’s eye` are two fabrics. An editor may put these in unasked.
- **A row whose first fabric begins with `#` is dropped.** `#1 calico,navy,gold,sage` above two
  all-red patches gives "No layout exists." at 2x1. And `print # 1` and `print # 2` at the ends of
  rows are both `print`.
- **A row with a missing fabric can pass.** `red,,gold,sage,torn` takes its note as the left side.
  With tabs between cells, a row of just `sea foam`, `navy` and `gold` is four fabrics.
- **Some lines are split at their spaces.** That's so for `navy dots;red dots;gold dots;sage`, from
  a CSV file with semicolons, and for README.md's `dots 2 ", red, red, 2" dots`.

Something is lost:
- `grep -v '^#' mine.txt | tmp/main - --grid 3x3 --out mine.txt` replaces the list with the SVG,
  since what came in isn't an exact copy of it.
- A slide that she copies to 101.svg to keep it is removed by the next run.
- A run that's killed leaves part of the new lesson and none of the old. It can also leave a hidden
  `.saving~` file, which a later, shorter lesson doesn't clear.
- `--ask 8 --ask 9` asks only about step 9.

In class:
- **The number of slides can give away an answer,** against rule 10, though the ticket asked for
  that number. With the sampler and `--ask 11`, the question is about the last square, and says
  "Slide 12 of 61". A placement there would end the lesson, so it has to be a retreat.
- **A longer time makes the tree unreadable, even at 3x3.** The sampler's letters there are 10
  pixels at 90s, 5.7 at 3m and 3.4 at 5m. README.md warns of this only for large grids.
- The tray's mark for "already tried" covers the patch's letter. With `--no-turns` there's no other
  turn beside it to read the letter from.

### What I tried
- About 3,000 random puzzles of up to 20 squares, most with `--no-turns`, and 1,000 lessons, against
  the separate search in test/. All agreed. Those checks don't reach past 26 patches, a tree with
  unlabeled rows or a running time of 1s, so I left such runs out.
- Frames and slides in Chromium, including a folded tree and a pace of 1ms. I didn't try another
  browser or a presentation program.
- About 70 odd lists, with markup, control characters, other encodings and line endings, and the
  program's own SVG. The options in other orders, and at their extremes.
- Three runs on one folder at once, runs that were killed, a slide cut short, a full disk on
  standard output, and `--out` reaching the list by a link or a pipe.
- Ten million steps, a 100x100 grid and 80,000 fabrics. Each took under 5 seconds.
