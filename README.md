# Four Grandparents Chromosome Painter

This is a page for *visual phasing*, which works out which grandparent each part of three siblings'
chromosomes came from. You enter where the siblings match one another and their known cousins, and you
paint their chromosomes in the grandparents' colors. The page checks each part, and fills in what follows.

It runs in the browser with no server, and is written in Stet. To start it, run the first of these
commands, which needs Node 22.15 or later, and open http://127.0.0.1:8080.

    stet run --watch    # serves the page
    stet test           # runs the tests, many of them in Chromium
    stet prove          # proves the claims
    stet release        # writes the site to site/dist

It opens on an invented family with all 22 chromosomes. Your work is kept in the browser, and you can
download it and open it again. **Guide** explains the method, and lists the keys.

## A worked example
**1. Start a family.** Choose **Family**, and then **Start a blank family**. Name the siblings Ada, Ben and
Cora, the father's parents Walter and Edith, and the mother's Tomás and Inés. Choose **Save**.

**2. Bring in the siblings' matches.** Choose **The siblings' tables**, and paste this as Ada and Ben's
half-identical table.

```
Chr,Start,End
21,14000000,48000000
```

Paste this as Ada and Ben's fully identical table.

```
Chr,Start,End
21,14000000,26000000
```

Paste this as Ada and Cora's half-identical table.

```
Chr,Start,End
21,14000000,38000000
```

Paste this as Ben and Cora's half-identical table.

```
Chr,Start,End
21,14000000,26000000
21,38000000,48000000
```

Paste just `Chr,Start,End` as each of the other two. Choose **Preview**, which says "5 rows used, and 0
skipped", and then **Accept**. The page turns to chromosome 21, and shows on how many of their two copies
each pair matches. Positions are in megabases (Mb), and each change begins a new *stretch*. No color is
filled in yet.

| Stretch | Ada and Ben | Ada and Cora | Ben and Cora |
|-|-|-|-|
| 0–14 Mb | ? | ? | ? |
| 14–26 Mb | Both | One | One |
| 26–38 Mb | One | One | Neither |
| 38–48 Mb | One | Neither | One |

**3. Bring in a cousin.** Choose **A cousin's tables**, name her Kay, and set **Related** to "through
Walter". Paste this as Ada's table.

```
Chr,Start,End
21,15000000,37000000
```

Paste this as Ben's table, and leave Cora's empty.

```
Chr,Start,End
21,16000000,25000000
```

Choose **Preview**, and then **Accept**. The ends move to where the siblings' matches change, so Kay is
listed as matching "Ada and Ben" at 14–26 Mb, and "Ada but not Ben" at 26–38 Mb.

**4. Read what's forced.** Click the stretch at 26–38 Mb. A lock marks each forced color, and the paternal
copies there are Walter for Ada, Edith for Ben and Walter for Cora. Cora was never compared with Kay, and
the stretch's panel gives the reason for her color.

> Must be Walter: Ben and Cora match on neither copy; Kay, a cousin through Walter, matches Ada but not Ben.

**5. Paint.** No cousin tells Tomás from Inés, so either will do as a start. Pick **Tomás**, and click Ada's
maternal copy at 26–38 Mb. Ben's is then forced to Tomás, and Cora's to Inés. Colors that are only likely
are hatched, and a stretch that clashes would be flagged.

Without tables, you can enter matches with a brush or by position, and add a cousin's segment by hand. You
can also drag to paint several stretches, and split, join or resize them. If a cousin shows that your colors
are the wrong way round, the page offers to swap them, as it does on the invented family's chromosome 2.

## What is proved, and what is only tested
An *assignment* gives a grandparent to each of the six copies in a stretch, and a *cell* is one copy in one
stretch. The brief's three rules are proved for every chromosome.

1. A maternal copy carries only the mother's parents, and a paternal copy only the father's. That holds
   for paint and for every color that's filled in.
2. An unpainted cell is forced exactly when its stretch allows some assignment, and all that it allows
   agree on that cell.
3. Deductions never overwrite paint. A painted cell is always marked as painted, in its own color, even
   in a clash.

Each rule below that's in a list headed **Proved** is proved too, and the paragraphs before the list say what
its words mean. Those lists cover the deductions, the edits, the offer of a swap, short clashes, tables once
they've been read, and which files open. A proof is about the code that works out an answer, whenever it
gives one. Apart from the one about discarding unreadable work, no proof says that a button calls the right
rule.

A few rules are checked as the page runs, and say so. The rest are only tested, and so is all that's drawn
and worded, the pointer and the keys, Undo, saving, downloading, and each sibling's share of each
grandparent. Tests compare the edits, the deductions, the offer of a swap and bringing in tables with slow,
plain models. They measure each cell's place and width, but can't see pixels, so a thin cell's color was
checked in pictures.

## The rules
### Deductions
A *switch* is a copy changing grandparent from one stretch to the next.

A cousin is related through one grandparent, or just on one side. "Doesn't match" is evidence, and "Not
compared" isn't. Her segment comes through one grandparent, even if only the side is known. So a sibling
who matches it can't switch on that side inside it, which *ties* its stretches together. Where two segments
meet that have the same name and the same side-only relation, a sibling who matches in both can't switch
there either, whether they were typed or brought in. A stretch that clashes by itself is tied to nothing,
since a cousin there may be the mistake.

An assignment is *allowed* if it agrees with its stretch's matches, cousins and paint, and can be carried on
through all the stretches that are tied to it. So your paint is taken as given, and what carries over from
a neighbor that isn't tied is only ever likely.

An *explanation* picks an allowed assignment for each stretch, with no switch that a cousin rules out. For a
stretch that allows none, it may pick any, so a mistake there doesn't sway the neighbors.

**Proved**
- A stretch *clashes* exactly when it allows no assignment, and then nothing in it is filled in. So if tied
  stretches each fit alone but can't all be true, they all clash.
- If all the matches, cousins and paint on the board are true, nothing clashes, and each forced color is the
  one that was inherited. This assumes that a cousin's segment comes through one grandparent, and that tied
  segments come through the same one.
- If nothing clashes, the best guess could all be true, on the same assumption.
- The number of switches is the fewest that any explanation has, and the best guess is an explanation with
  that few. A cell that isn't painted, forced or in a clash is *likely* exactly when all such explanations
  agree on it.
- Keeping the filled-in colors as paint paints just those that are shown, changes no painted cell, match or
  cousin, and never makes a stretch clash.
- Where a stretch's own matches, cousins and paint force a color or a clash, the reasons that are given were
  all entered for that stretch, and are enough to force it.

**Only tested**
- The same holds for the reasons that take several tied stretches.
- The page says how many assignments a stretch allows.
- While any stretch clashes, the count of switches says that it leaves out that stretch's paint and matches,
  since the board may then draw more.

### Edits
As the page runs, it checks that a study has 22 chromosomes of the right lengths, that a cousin matches at
least one sibling, and that one who's added ends within the chromosome.

**Proved**
- Stretches never overlap or leave a gap, and a cousin's segment never ends inside one.
- Splitting, and adding, editing or removing a cousin, leave the paint and the matches at every position as
  they were, and change no other cousin.
- Entering a match sets it for just that pair and those positions, and leaves all paint as it was. So does
  filling in a pair's blanks.
- A stroke of a brush or the eraser changes just its own lane, in the stretches that it covers.
- Moving a boundary moves no other, and each stretch keeps its paint and matches.
- Joining two stretches keeps just the matches and paint that they share, and leaves the others alone.

**Only tested**
- You drag a boundary by its handle on the ruler. Where handles overlap, a press takes the boundary that's
  nearest to the pointer, which is the one that the label names.
- In a window of any width from 320 px, each cell lies within a pixel of its place on the ruler, and shows
  its color, however thinly.
- An edit that's made in the middle of a drag ends the drag, and keeps what it has done so far.
- A typed position of 10,000 or more is in base pairs. If a segment ends with one, so is a start of 1, or a
  start that's too large to be in megabases.

### Swaps
A swap moves your paint, so it's only made when you ask. One may be offered even when cousins disagree,
since a reported end often overshoots, and then the offer says how much would clash.

**Proved**
- A swap loses no painted cell and adds none, and changes no match or cousin. Siblings would match in the
  swapped colors just as they did before.
- The figures in an offer are right. The swap either mends more megabases than it makes clash, or saves
  switches and leaves the same megabases clashing.
- A swap that's offered never hides a clash between tied stretches by making one of them clash by itself.
  Nor does it raise the number of megabases that clash by themselves.
- Splitting a stretch never changes whether a swap is offered, which one it is, or its figures.

**Only tested**
- The best swap is offered when there is one. It leaves the fewest megabases clashing, and then the fewest
  switches. Of swaps that are as good, the smallest is offered.
- Each swap trades the colors that it names, and **Swap them** makes the one that's described. If a drag
  that's under way has changed the offer, the button only brings the offer up to date.

### Short clashes and untested tips
A *short clash* is a whole unbroken run of clashing stretches, at most 10 Mb long in all, with a stretch that
fits on each side. **Paint across short clashes** is in the **Whole chromosome** menu.

An *untested tip* is a whole unbroken run that's blank for all three pairs, reaches either end of the
chromosome, and is at most 25 Mb long.

**Proved**
- Painting across gives an unpainted cell in any short clash a color exactly when its copy showed that color
  just before and just after the clash. That goes by how far the board was filled in, so at Best guess a
  guess counts too.
- It paints nothing else, and a stretch that fitted still fits. It changes no match, cousin, boundary or
  painted cell, so erase a cell first if you want it painted too.
- For the hint "Some matches aren't entered yet", matches count as missing exactly when some pair is blank
  outside an untested tip.

**Only tested**
- Painting across changes just the open chromosome, and one Undo takes it all back. The menu's item is
  disabled when it would change nothing.

### Reading a table
A *table* is one comparison, pasted or read from a file. All of these rules are only tested.
- The first line that isn't blank has the headings, and each row is one line. A line whose fields are all
  empty counts as blank. Unless the table is refused, each other line is used or counted as skipped.
- Fields may be quoted, and are separated by tabs if the headings are, or else by commas.
- Ignoring capitals, the page uses the first column whose heading begins with "chr", the first with the word
  "start" and the first with the word "end". A word is a run of letters.
- Positions are whole base pairs, perhaps with commas. Once they're rounded, rows that overlap or meet make
  one segment. Rows for X or 23 are skipped, and their positions aren't checked.
- Everything is refused for a missing table or column, an unreadable row, an unknown chromosome, or an end
  that's before its start, below 10,000, or past the chromosome once rounded.
- So it is for a field that opens with a quote that isn't closed on the same line. That rules out a ditto
  mark, and a name with a line break in it.
- So it is for a row that has anything in a field beyond the headings, even if it seems to be for X. A blank
  heading counts as a field, and empty fields at a row's end do no harm.
- A refusal names the table and the line, and your text stays to be mended.

### Bringing in tables
The *slack* is how far two reports of one place may differ. It's a whole number from 0 to 10 Mb, and is 3 at
first.

The siblings need a half-identical and a fully identical table for each pair, which replace its matches. They
say that it matches on both copies in a full segment, on one elsewhere in a half segment, and on neither in
the rest.

A cousin needs a name, a relation and at least one sibling's table, which says that the sibling matches her
just inside its segments. Once their ends have moved, the segments are cut into *pieces* wherever who matches
changes. A piece is *borne out* at each megabase where every given table, rounded but with no end moved, says
just what it says.

The pieces that are kept become her segments. Her old ones go from each chromosome that has a row, whatever
their relation, even if no piece is kept there. She's known by her exact name, capitals too.

**Proved**
- No paint changes, and nor does a chromosome that has no row. The other rules are about those that have one.
- No boundary is left that marks nothing.
- The order of the rows doesn't matter, and bringing in the same tables again changes nothing more.
- Wherever the siblings' tables list something and could all be true, just what they say is entered, whatever
  the slack. Where none lists anything, all three pairs are left blank. No cousin changes.
- A cousin's tables change no match and no other cousin. A piece is only kept if it's borne out for more
  megabases than the slack, and a sibling is "Not compared" in it exactly when they have no table.
- With a slack of 0, her segments cover all that's listed, and say just what the tables do.
- With more slack, at each position in her segments, "Matches" or "Doesn't match" is what that sibling's table
  says somewhere within the slack. Beyond the chromosome's ends counts as no match.

**Only tested**
- A preview counts the rows, and the stretches that would clash. Nothing changes until you accept, and one
  Undo takes it all back.
- An unbroken run of megabases whose three matches can't all be true is mended if it's no longer than the
  slack. Its left half, with any odd megabase, takes the matches just before it, and its right half those just
  after, blank or not. At a chromosome's end, its one neighbor takes it all. A longer run stays, and clashes.
- Each end of a cousin's segment moves to the nearest place within the slack where the siblings' matches
  change. Of two as near, it takes the one that shortens the segment. A chromosome's tip isn't such a place,
  but the edge of a blank is.
- Every piece that's borne out for more megabases than the slack is kept, and kept whole. With a slack above
  0, no proof says that any is kept at all.

### Files and saved work
As the page runs, it refuses a file or saved work that breaks a rule about sides or stretches.

**Proved**
- A file opens exactly when it's in the page's format, each cousin's segment is on its chromosome, and the
  names, once trimmed, meet the forms' rules. None is blank or too long, and no two siblings or grandparents
  have exactly the same one. Capitals count, and so does the way an accent is encoded.
- The code that discards unreadable saved work only runs after you've said yes to a question.

**Only tested**
- Names are trimmed, and **Family** can change them at any time.
- Tabs share one study. If two edit the same cousin at once, both versions are kept.
- Work that's saved in the browser is read even if it breaks a form's rule, so that it can be mended. Until
  then, Download warns that its file won't open.
- Saved work that can't be read gets a warning, which offers it as a download, exactly as it was saved. The
  warning stays through edits, reloads and downloads. Only dismissing it deletes that work, and neither
  downloading nor dismissing changes the family that's open.
- If that happens again, each piece of work has its own warning. An edit is refused if saving it would erase
  one of them for want of room.

## Limits
### Of the deductions
- Positions are rounded to whole megabases of GRCh37, and the X chromosome is left out.
- Someone who's related on both sides, or an aunt or a half sibling, doesn't fit the page's idea of a cousin.
- Every switch counts the same, whatever the stretch's length or the parent's sex.
- While a stretch inside a cousin's segment clashes by itself, the colors on either side may give her segment
  two grandparents. So mend it before you keep them as paint.
- What's painted across a short clash is paint like any other, so it's taken as given if you later mend the
  clash.
- At Likely, "traced" counts DNA that nothing was entered for.
- A cousin who's only in a clash is still said to tell two grandparents apart.

### Of reading a table
- A table in another build than GRCh37 is only noticed if a row ends past its chromosome.
- Every row counts as part of one comparison, so cut a download of many relatives down to one first.
- A chromosome is written as 1 to 23 or X, and not as "chr1".
- A row that covers nothing once it's rounded is still used, so its chromosome is replaced. A cousin's table in
  kilobases may therefore pass, cover nothing, and so remove her segments.
- A shifted row that leaves nothing beyond the headings may go unnoticed. A decimal comma shifts a row, and so
  do two ditto marks on one line, which close one another.
- A file may be in UTF-8 or a Western code page, but not in UTF-16. Its size has no limit, and 120,000 rows
  take a few seconds.

### Of bringing in tables
- On a chromosome that has a row, what a table doesn't list counts as no match. That includes a segment too
  short for the company to report, and a gap in its testing that another table spans.
- Rounding and the slack move ends, and tables can't settle where a segment really ends. So true tables can
  still put something untrue on the board, even in a piece that's kept, and force a wrong color near an end.
- The slack only mends matches that can't all be true, so ends that disagree in a way that could be true stay
  as they are. A wide slack can hide a real mistake.
- Counting the megabases that are borne out can drop a cousin's real piece, above all a short one under a wide
  slack.
- A cousin's ends move to where the matches change at the time, so bring in the siblings first. Two segments
  whose ends move to the same place become one.
- A cousin's segments stay untied where a dropped piece parts them, so that nothing is tied through a doubtful
  piece. With a slack of 3, if Ada matches Kay at 10–40 Mb and Ben at 24–26, Kay gets 10–24 and 26–40, and Ada
  may switch between them. That can lose a deduction.
- When a cousin is brought in again, the preview doesn't say which of her segments go or stay.

### Of the page
- Closing a form forgets its text and its slack.
- The match form goes back to the first pair, and one copy, on each chromosome.
- A browser that's killed may lose the last minute's work.
- In high-contrast colors, a review found that likely cells look painted, the handles vanish, and the chosen
  tool's name is hard to read.
- Stet's pages are experimental, and have been tried mostly in Chromium.

## The code
The code is in site/src, and the styles are in site/styles.

| Part | Files |
|-|-|
| What the user enters | family, stretch, cousin, chromosome, study, study_file, gesture, aim, positions, invented |
| Bringing in tables | draft, table_reader, segment_table, sibling_tables, cousin_tables, intake |
| What follows from it | assignment, facts, ties, simplest, analysis, clues, coloring, standing, swap, short_clashes, untested_tips, shares, wording |
| Only for proofs | definitions, inheritance, proofs/ |
| State | work, unreadable, pointer, keys |
| Forms | form_dialog, names_dialog, cousin_fields, cousin_dialog, tables_panel, tables_dialog, match_form |
| Other views | app, and the rest |

definitions.stet says what "allowed", "forced" and "explanation" mean in the claims, and inheritance.stet
checks the clashes and forced colors against real inheritance. A file's tests are beside it, and the helpers
that they share are in helpers.tests. The slow models are in model.tests and intake.tests, and readme.tests
follows the worked example.

The page uses Stet's look, data table, dialogs, menus, toasts, tooltips, shortcuts, icons, file button and
undo. It leaves out these parts.
- The board isn't the data table's grid, since its columns are as wide as their stretches and are painted by
  dragging.
- It isn't zoomable, since a drag on it paints and so can't also pan. The inspector's arrows and buttons reach
  a stretch that's too narrow to hit.
- The boundaries don't use panes or range_slider, since one cuts across all the lanes, and there may be dozens.
- Tables don't use uploads' drop zone and queue, since a file isn't sent anywhere, and its text goes in a field
  to be mended.
- There are no tabs, since there's room to show each panel at once.
