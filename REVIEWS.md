# Reviews

## 2027-01-09, at 869bfdd
Two bugs, both in aiming at a board that has short stretches. One Undo takes back either. The ditto-mark
bug in the review below isn't fixed yet.

### What I tried
I looked where the review below didn't, all in the built page in Chromium. I didn't check the deductions
against a model again, and tried no other browser and no real phone.
- Emulated touch: taps, drags, scrolling and pinching with a brush in hand, and dragging a handle.
- Windows from 320 to 1,400 px wide, high-contrast colors, and a browser that blocks storage.
- Odd numbers in a stretch's ends, and leaving one for a tool, another stretch or another chromosome.
- Editing and removing cousins in a sorted list, with twins and odd names. The keys, as the focus moves.
- 500 random strokes, keys and menu items. Their 193 changes were each undone and redone exactly.
- Tables with empty, shifted or extra fields, and files with a byte-order mark or a misspelled key.
- 11,552 cousins' segments, mostly known only by side. The page loads in 2.4 s, and a stroke takes under 1 s.

### Bug 1: on a phone, a tap paints the stretch beside the one that's tapped
**Input.** On a screen 390 or 320 px wide, start a blank family, and enter these one-copy matches by
position on chromosome 1. Their ends disagree by 1 Mb, as a company's do.

| Pair | Mb |
|-|-|
| Sib A and Sib B | 10–30, 50–70, 90–110, 130–150, 170–190 |
| Sib A and Sib C | 11–31, 51–71, 91–111, 131–151, 171–191 |
| Sib B and Sib C | 220–226 |

Pick Dad's dad, and tap the middle of the 220–226 cell of Sib A's paternal copy, which is the last but one.

**Right answer.** 220–226 is painted, as it is in a window 1,400 px wide. It's the cell that was tapped.

**What it did.** It painted and selected 226–249, and left 220–226 unpainted. At 390 px, that cell is drawn
about 4 Mb to the right of its place on the ruler, and the selection's outline doesn't line up with the
cells. With twenty stretches of 1 Mb before it, a cell is nearly 9 Mb out. Those stretches show no color at all.

### Bug 2: dragging a boundary's handle moves the next boundary
**Input.** In a window 1,280 or 1,400 px wide, start a blank family, and enter a match at 100–103 Mb on
chromosome 1. With the mouse, drag the handle at 100 from its middle, 30 or 40 px to the left.

**Right answer.** The boundary at 100 moves left, and the one at 103 stays. That's what happens with a
match at 100–104. Ends that are up to 3 Mb apart are just the ones that a user would drag together.

**What it did.** The boundary at 100 stayed, and the one at 103 moved to 101, so the match shrank to 1 Mb
where it should have grown. The only sign beforehand is that the handle's label reads "103 Mb".

### For the owner to decide
1. **A row with more fields than headings is read from the wrong columns.** Take the headings
   `Name,cM,Chr,Start,End` and the row `Kay,12,5,21,20000000,40000000`, which has a decimal comma. Kay gets
   0–20 on chromosome 5, and not 20–40 on 21. Rows that are numbered in a first column with no heading
   go wrong in the same way. Only the preview's list of chromosomes shows it.
2. **"Traced" counts DNA that nothing was entered for.** In a blank family, Kay, through Walter, matches Ada
   at 100–110 on chromosome 1. At Likely, which the page opens on, all 249 Mb count, and Ada is "4.3%
   traced". At Forced it's 0.2%.
3. **The match form forgets its pair on each chromosome.** Choose Ben and Cora and both copies, and open the
   next chromosome. It's back at Ada and Ben and one copy, so someone who's typing down one pair's report
   replaces another pair's matches unless she notices.
4. **A cousin who's only in a clash is still said to settle the colors.** Make the matches one, one, one
   under Kay in gap 2. Nothing is filled in, but the list still says "Kay tells Walter from Edith."
5. **In high-contrast colors, a likely cell looks just like a painted one.** The handles vanish too, and the
   chosen tool's name is white on near white.

## 2027-01-09, at ed3f9c1
One bug, in reading tables. None in the deductions or the edits.

### What I tried
All of it was in the built page in Chromium, apart from some odd tables that went straight to the reader.
- Three made-up genomes with noisy ends, at slacks of 0, 3 and 10, with up to 60 cousins and 1,022
  segments. On all 22 chromosomes, a separate model of README.md's rules agreed with the page on matches,
  cousins' pieces, clashes, forced and likely colors, switches, swaps and painting across short clashes.
- Tables with stray quotes, repeated headings, other units and huge numbers. Saved files that were cut
  short, doubled or broken by hand. Odd names, through a download and back. Replacing a family, and Undo.
- Double clicks, Undo's key inside a form, half-typed positions, giving up on the file chooser, a full
  storage, and a tab that was frozen or came back by Back after another had saved.
- The largest inputs. 120,000 rows preview in 2 s. With every chromosome split at every megabase, a
  stroke takes 0.5 s.

### Bug: ditto marks in a table lose rows without warning
**Input.** In a blank family named as the invented one, give chromosome 21 the matches one, one, neither
all along. Bring in the cousin Kay, through Walter, with a slack of 3. Ben's table is `Chr,Start,End` and
the row `21,20000000,40000000`. Ada's has tabs between its fields, and ditto marks for the name, as a
list that's kept by hand may:

    Name	Chr	Start	End
    Kay	20	20000000	40000000
    "	21	20000000	40000000
    "	22	20000000	40000000

**Right answer.** All 4 rows are used, and Ada's paternal copy is forced to Walter at 20–40, as it is
when the name is written out. A refusal that names the line would do too. Each line has its own
chromosome, start and end, and README.md says that only rows for X are skipped, and that an unreadable
row refuses everything.

**What it did.** The preview says "3 rows used, and 0 skipped", and lists chromosomes 20, 21 and 22 with no
clash. Ada's row for 21 is gone, and her cell says "Must be Edith: Kay, a cousin through Walter, matches
Ben but not Ada." The hint says that everything fits. Four ditto marks lose two rows, and so does a name
column that comes last. A name that really has a line break in quotes is read rightly today.

### For the owner to decide
These follow README.md, but each can hurt a user. The worst come first. Examples are on chromosome 21.
1. **The slack can widen a disagreement between a cousin's ends.** The matches are one, one, neither up to
   23 Mb, and then both, one, one. Kay, through Walter, matches Ada at 20–48 and Ben at 19–48. With a slack
   of 3, only Ada's start moves, to 23. So she "doesn't match" at 19–23 and is forced to Edith there,
   with no clash, though her table lists 3 of those 4 Mb. If both start at 20, she's likely Walter.
2. **Bringing in a cousin again gives no warning of what goes or stays.** Ada's table for Kay (15–30), and
   later Ben's alone (35–48), leaves only Ben's segment. And corrected tables, through Edith and with no
   row on 21, leave her old segment there. The preview mentions neither.
3. **A guess that's painted across a short clash becomes evidence.** The matches are both, one, one, apart
   from one, one, one at 24–27, and there's no paint or cousin. At Best guess, the item paints 24–27.
   Once that clash is mended, the whole chromosome is "likely", and the hint says that just one
   explanation has the fewest switches, though the colors were an arbitrary pick.
4. **Tables of the wrong kind are accepted.** A download with rows for Kay and Lou makes them all Kay's,
   and forces Walter under Lou's. GRCh38 positions pass. A row in kilobases (14410 to 30000) counts as
   used, covers nothing, and removes her segments from that chromosome.
5. **A segment that the company left out forces the other color.** If Kay matches Ada at 20–28 and Ben's
   table has only headings, he's forced to Edith there, even if his match was just too short to report.
6. **Two segments can be joined over a gap of twice the slack.** Kay, on the father's side, matches Ada at
   15–27 and 33–48, and the matches change at 30. They become one, so Walter painted before 30 is forced
   after it, though Ada may have switched in the gap.
7. **A short clash hides a longer one.** Kay, on the father's side, matches Ada at 0–48, and 24–26 clashes.
   Ada can be painted Walter before it and Edith after it, and both are said to fit.
8. **Work can go without a question.** Escape empties a form with its pasted tables. A browser that was
   killed 2 s after an edit lost that edit.
