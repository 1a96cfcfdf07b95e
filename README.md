# Four Grandparents Chromosome Painter

A page for *visual phasing*: working out which grandparent each part of three siblings' chromosomes
came from, by where the siblings match one another. It runs in the browser, with no server, and is
written in Stet, whose pages are experimental and have been tried mostly in Chromium.

    stet run --watch    # serves it at http://127.0.0.1:8080 (needs Node 22.15 or later)
    stet test           # runs the tests, many of them in Chromium
    stet prove          # proves the claims
    stet release        # writes the site to site/dist

## Using it
It opens on an invented family with all 22 chromosomes. **Family** renames it or starts a blank one.

1. **Enter matches.** Mark where each pair matches on both copies, on one or on neither, with a brush
   or by position, or bring in a testing company's tables. Each change begins a new *stretch*, which
   you can split, join or resize.
2. **Paint.** Pick a grandparent, and click or drag along a sibling's paternal or maternal copy. The
   page fills in what's *forced*, hatches what's *likely* and flags each stretch that *clashes*.
   Select a stretch to read why.
3. **Add a known cousin's segment,** or bring in her tables. That settles which color is whose. If your
   colors are the wrong way round, the page offers to swap them. Try it on chromosome 2.

Drag a boundary by its handle on the ruler. Where handles overlap, a press takes the boundary that's
nearest to the pointer, which is the one that the label names. In a window of any width from 320 px, each
cell lies within a pixel of its place on the ruler, and shows its color, however thinly.

Your work is kept in the browser, and can be downloaded and opened again. **Guide** lists the keys.

The hint "Some matches aren't entered yet" overlooks an untested tip: a whole unbroken run that's blank
for all three pairs, reaches either end of the chromosome, and is at most 25 Mb long.

## Painting across short clashes
A *short clash* is a whole unbroken run of clashing stretches, at most 10 Mb long in all, with a stretch
that fits on each side. **Paint across short clashes**, in the **Whole chromosome** menu, does every one
on the open chromosome. Wherever a copy shows the same color just before and just after one, it paints
that color across it. If the two differ, or either isn't shown, it leaves that copy alone there.

It goes by what the board shows when you choose it, as far as that's filled in, so at Best guess a guess
counts too. One Undo takes it all back, and the item is disabled when it would change nothing.

A cell that you've painted keeps its color, even inside a short clash, since deductions never overwrite
paint. The copy's other cells there are still painted. To have that cell painted too, erase it first.
What the item paints is then paint like any other, so it's taken as given if you later mend the clash.

## Bringing in tables
A *table* is one comparison, pasted or read from a file. Its first line that isn't blank has the
headings, and each row is one line. Fields may be quoted, and are separated by tabs if the headings are,
or else by commas. Unless the table is refused, each filled line below the headings is used or counted
as skipped.

Ignoring capitals, the page uses the first column whose heading begins with "chr", the first with the
word "start" and the first with the word "end". Positions are whole base pairs, perhaps with commas,
and are rounded to megabases. Rows that then overlap or meet make one segment, and rows for X or 23
are skipped.

Everything is refused for a missing table or column, an unreadable row, an unknown chromosome, or an
end that's before its start, below 10,000, or past the chromosome once rounded. So it is for a field
that opens with a quote that isn't closed on the same line, as a ditto mark does, and for a row that has
anything in a field beyond those of the headings' line, even if it seems to be for X. A blank heading
counts as a field, and empty fields at a row's end do no harm. The message names the table and line, and
your text stays to be mended.

Only chromosomes that have a row change, and there, boundaries that mark nothing go. No paint changes.
A preview counts the rows, and the stretches that would clash. Nothing changes until you accept, and
one Undo takes it all back. The *slack* is a whole number from 0 to 10 Mb, at first 3.

**The siblings** need a half-identical and a fully identical table for each pair, which replace its
matches: both copies in a full segment, one elsewhere in a half segment, and neither in the rest. Where
no table lists anything, all three pairs are left blank. Then each unbroken run of megabases whose three
matches can't all be true is mended, if it's no longer than the slack. Its left half, with any odd
megabase, takes the matches just before it, and its right half those just after, blank or not. At a
chromosome's end, its one neighbor takes it all. A longer run stays, and clashes.

**A cousin** needs a name, a relation and at least one sibling's table. A sibling with no table is "Not
compared", and one with a table matches just inside its segments. Each segment's ends move to the
nearest place within the slack where the siblings' matches change. Of two as near, they take the one
that shortens it. The segments are cut into pieces wherever who matches changes. A piece is *borne out*
at each megabase where every given table, rounded but with no end moved, says just what it says. If it's
borne out for more megabases than the slack, it's kept whole, and otherwise it's dropped. Those that are
kept replace that name's segments on those chromosomes.

### Limits
- Positions are taken to be in GRCh37. Another build is only noticed if a row ends past its chromosome.
- Every row counts as part of one comparison, so cut a download of many relatives down to one first.
- On a chromosome that has a row, what a table doesn't list counts as no match. That includes a segment
  too short for the company to report, and a gap in its testing that another table spans.
- The slack only mends matches that can't all be true. Ends that disagree in a way that could be true
  stay as they are. A wide slack can also hide a real mistake, or drop a cousin's real, short segment.
- Tables can't settle where a cousin's segment really ends. So counting the megabases that they bear out
  can drop a real piece, and a piece that's kept can still be wrong near an end.
- A cousin's ends move to where the matches change at the time, so bring in the siblings first. A
  chromosome's tip isn't such a place, but the edge of a blank is. Two segments whose ends move to the
  same place become one.
- A cousin's segments stay untied where a dropped piece parts them, so that nothing is tied through a
  doubtful piece. With a slack of 3, if Ada matches Kay at 10–40 Mb and Ben at 24–26, Kay gets 10–24 and
  26–40, and Ada may switch between them. That can lose a deduction.
- A cousin is known by her exact name, capitals too. Her old segments go from each chromosome that has a
  row, whatever their relation, even if all her new pieces there are dropped.
- A row that covers nothing once it's rounded is still used, so its chromosome is replaced.
- A chromosome is written as 1 to 23 or X, and not as "chr1". Positions in a row for X aren't checked. A
  word in a heading is a run of letters, and a line whose fields are all empty counts as blank.
- A name can't have a line break in it, even in quotes.
- A shifted row that leaves nothing beyond the headings may go unnoticed. A decimal comma shifts a row,
  and so do two ditto marks on one line, which close one another.
- A file may be in UTF-8 or a Western code page, but not in UTF-16. Its size has no limit, and 120,000
  rows take a few seconds.
- Closing a form forgets its text and its slack.

## The rules
An *assignment* gives a grandparent to each of the six copies in a stretch, and a *switch* is a copy
changing grandparent from one stretch to the next. A cousin's segment comes through one grandparent,
even if only the side is known. So a sibling who matches such a cousin can't switch on that side
inside the segment, which *ties* its stretches together. Where two segments meet that have the same
name and the same side-only relation, a sibling who matches in both can't switch there either, whether
they were typed or brought in.

An assignment is *allowed* if it agrees with its stretch's matches, cousins and paint, and can be
carried on through all the stretches that are tied to it. An *explanation* picks an allowed
assignment for each stretch, with no switch that a cousin rules out. For a stretch that allows none,
it may pick any.

### Proved, for every chromosome
All but the last of these are about the code that works out an answer, whenever it gives one. No proof
says that a button calls the right rule, or that the answer is drawn rightly.

**Deductions**
- A maternal copy carries only the mother's parents, and a paternal copy only the father's. That
  holds for paint and for every color that's filled in.
- A stretch clashes exactly when it allows no assignment, and then nothing in it is filled in.
- An unpainted cell is forced exactly when the stretch allows some assignment and all that it allows
  agree on that cell.
- If all the matches, cousins and paint on the board are true, nothing clashes, and each forced color
  is the one that was inherited. This assumes that a cousin's segment comes through one grandparent, and
  that tied segments come through the same one. Rounding and the slack move ends, so true tables can
  still put something untrue on the board, and force a wrong color near an end.
- If nothing clashes, the best guess could all be true, on the same assumption.
- The number of switches is the fewest that any explanation has, and the best guess is an explanation
  with that few. A cell that isn't painted, forced or in a clash is likely exactly when all such
  explanations agree on it.
- Deductions never overwrite paint. A painted cell is always marked as painted, in its own color,
  even in a clash. Keeping the filled-in colors as paint paints just those that are shown, changes no
  painted cell, match or cousin, and never makes a stretch clash.
- Where a stretch's own matches, cousins and paint force a color or a clash, the reasons that are
  given were all entered for that stretch, and are enough to force it.

**Edits**
- Stretches never overlap or leave a gap, and a cousin's segment never ends inside one.
- Splitting, and adding, editing or removing a cousin, leave the paint and the matches at every
  position as they were, and change no other cousin.
- Entering a match sets it for just that pair and those positions, and leaves all paint as it was.
  So does filling in a pair's blanks.
- A stroke of a brush or the eraser changes just its own lane, in the stretches that it covers.
- Moving a boundary moves no other, and each stretch keeps its paint and matches. Joining two
  stretches keeps just what they share, and leaves the others alone.
- A swap loses no painted cell and adds none, and changes no match or cousin. Siblings would match in
  the swapped colors just as they did before.
- The figures in the offer of a swap are right. It either mends more megabases than it makes clash, or
  saves switches and leaves the same megabases clashing.
- A swap that's offered never hides a clash between tied stretches by making one of them clash by
  itself. Nor does it raise the number of megabases that clash by themselves.
- Splitting a stretch never changes whether a swap is offered, which one it is, or its figures.

**Short clashes and untested tips**
- Painting across short clashes paints nothing outside one, and changes no match, cousin, boundary or
  painted cell. A stretch that fitted still fits.
- In every short clash, an unpainted cell gets a color exactly when its copy showed that color just
  before and just after the clash, as far as the board was filled in.
- For the hint "Some matches aren't entered yet", matches count as missing exactly when some pair is
  blank outside an untested tip.

**Tables, once their rows have been read**
- Bringing them in changes no paint, and no chromosome that has no row. The rules below are about the
  chromosomes that have one.
- No boundary is left that marks nothing.
- Wherever the siblings' tables list something and could all be true, just what they say is entered,
  whatever the slack. Where they list nothing, the matches are blank. No cousin changes.
- A cousin's tables change no match and no other cousin. They bear out each of her segments for more
  megabases than the slack, and a sibling is "Not compared" in it exactly when they have no table.
- With a slack of 0, her segments cover all that's listed, and say just what the tables do.
- With more slack, less is proved: at each position in her segments, "Matches" or "Doesn't match" is what
  that sibling's table says somewhere within the slack, counting beyond the chromosome's ends as no
  match. That her segments are kept at all is then only tested.
- The order of the rows doesn't matter, and bringing in the same tables again changes nothing more.

**Files**
- A file opens exactly when it's in the page's format, each cousin's segment is on its chromosome,
  and the names, once trimmed, meet the forms' rules. None is blank or too long, and no two siblings
  or grandparents have exactly the same one. Capitals count, and so does the way an accent is encoded.
- The code that discards unreadable saved work only runs after you've said yes to a question. That
  nothing else loses such work, and that its download is exact, is only tested.

definitions.stet says what "allowed", "forced" and "explanation" mean in the claims, and
inheritance.stet checks the clashes and forced colors against real inheritance.

### Checked as the page runs
- A study has 22 chromosomes, each of the right length, and a cousin matches at least one sibling.
- A cousin who's added ends within the chromosome.
- A file or saved work that breaks a rule about sides or stretches is refused.

### Only tested
model.tests compares the edits, the deductions and the offer of a swap with a plain model, a megabase
at a time, and intake.tests does the same for bringing in tables.
- Reading a table's text, what's refused, and the preview's figures.
- Which matches a short run takes, where a cousin's ends move to, and that every piece that's borne out
  for more megabases than the slack is kept whole.
- The facts that explain a color or a clash which takes several tied stretches.
- How many assignments a stretch is said to allow.
- Which color a swap turns into which, that the best swap is offered when there is one, and that
  **Swap them** makes the one that's described.
- That **Paint across short clashes** changes just the open chromosome, and when it's disabled.
- Reading typed positions, and trimming names.
- Each sibling's share of each grandparent.
- All that's drawn and worded, the pointer and the keys, Undo, saving and downloading. The tests
  measure each cell's place and width, but can't see pixels, so a thin cell's color was checked in pictures.

### What the brief left open
- Forced colors follow from one stretch and those that are tied to it, and take your paint as given.
  What carries over from any other neighbor is only ever likely, since a switch is possible there.
- If tied stretches each fit alone but can't all be true, they all clash. A stretch that clashes by
  itself is tied to nothing, since a cousin there may be the mistake. Until that clash is mended, the
  colors that are filled in on either side may give her segment two grandparents, so mend it before
  keeping them as paint.
- Every switch counts the same, whatever the stretch's length or the parent's sex. An explanation
  ignores the matches and paint of a clashing stretch, so a mistake there doesn't sway its neighbors.
  The count of switches says so while any stretch clashes, since the board may then draw more.
- A cousin is related through one grandparent, or just on one side, and shares a segment through only
  one grandparent. "Doesn't match" is evidence, and "Not compared" isn't. Someone who's related on
  both sides, or an aunt or half sibling, doesn't fit that model.
- A swap moves your paint, so it's only made when you ask. The best leaves the fewest megabases
  clashing, and then the fewest switches. Of swaps that tie, the smallest is offered. One may be offered
  when cousins disagree, since a reported end often overshoots, and then it says how much would clash.
- An edit that's made in the middle of a drag ends the drag, and keeps what it has done so far. If
  that has changed the offer of a swap, **Swap them** only brings the offer up to date.
- Tabs share one study. If two edit the same cousin at once, both versions are kept. A browser that's
  killed may lose the last minute's work.
- Joining two stretches keeps only the matches and paint that they share.
- Positions are rounded to whole megabases of GRCh37. The X chromosome is left out.
- A typed position of 10,000 or more is in base pairs. If a segment ends with one, so is a start of 1, or a
  start that's too large to be in megabases.
- Work that's saved in the browser is read even if it breaks a form's rule, so that it can be mended.
  Until then, Download warns that its file won't open.
- Saved work that can't be read gets a warning, which offers it as a download, exactly as it was saved.
  The warning stays through edits, reloads and downloads until you dismiss it, which asks first and
  then deletes that work. Neither changes the family that's open.
- If that happens again, each piece of work has its own warning. An edit is refused if saving it would
  erase one of them for want of room.

## The code
It's all in site/src, with the styles in site/styles.

| Part | Files |
|-|-|
| What the user enters | family, stretch, cousin, chromosome, study, study_file, gesture, aim, positions, invented |
| Bringing in tables | draft, table_reader, segment_table, sibling_tables, cousin_tables, intake |
| What follows from it | assignment, facts, ties, simplest, analysis, clues, coloring, standing, swap, short_clashes, untested_tips, shares, wording |
| Only for proofs | definitions, inheritance, proofs/ |
| State | work, unreadable, pointer, keys |
| Views | app, and the rest |

The page uses Stet's look, data table, dialogs, menus, toasts, tooltips, shortcuts, icons, file button
and undo. It leaves out these parts:
- **The data table's grid,** for the board, whose columns are as wide as their stretches and are painted by dragging.
- **zoomable,** since a drag on the board paints and so can't also pan. The inspector's arrows and
  buttons reach a stretch that's too narrow to hit.
- **panes and range_slider,** for the boundaries, since one boundary cuts across all the lanes, and there may be dozens.
- **uploads' drop zone and queue,** since a table's file isn't sent anywhere, and its text goes in a field to be mended.
- **tabs,** since there's room to show each panel at once.
