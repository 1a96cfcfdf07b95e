# Reviews

## 2027-01-09, at ed3f9c1
One bug, in reading tables. None in the deductions or the edits.

### What I tried
All of it was in the built page in Chromium, apart from some odd tables that went straight to the reader.
- Three made-up genomes with noisy ends, at slacks of 0, 3 and 10, with up to 60 cousins and 1,022
  segments. On all 22 chromosomes, a separate model of README.md's rules agreed with the page on matches,
  cousins' pieces, clashes, forced and likely colors, switches, swaps and painting across short clashes.
- Tables with stray quotes, repeated headings, other units and huge numbers. Saved files that were cut
  short, doubled or broken by hand. Odd names, through a download and back. Replacing a family, and Undo.
- Double clicks, Undo's key inside a form, half-typed positions, giving up on the file chooser, a full
  storage, and a tab that was frozen or came back by Back after another had saved.
- The largest inputs. 120,000 rows preview in 2 s. With every chromosome split at every megabase, a
  stroke takes 0.5 s.

### Bug: ditto marks in a table lose rows without warning
**Input.** In a blank family named as the invented one, give chromosome 21 the matches one, one, neither
all along. Bring in the cousin Kay, through Walter, with a slack of 3. Ben's table is `Chr,Start,End` and
the row `21,20000000,40000000`. Ada's has tabs between its fields, and ditto marks for the name, as a
list that's kept by hand may:

    Name	Chr	Start	End
    Kay	20	20000000	40000000
    "	21	20000000	40000000
    "	22	20000000	40000000

**Right answer.** All 4 rows are used, and Ada's paternal copy is forced to Walter at 20–40, as it is
when the name is written out. A refusal that names the line would do too. Each line has its own
chromosome, start and end, and README.md says that only rows for X are skipped, and that an unreadable
row refuses everything.

**What it did.** The preview says "3 rows used, and 0 skipped", and lists chromosomes 20, 21 and 22 with no
clash. Ada's row for 21 is gone, and her cell says "Must be Edith: Kay, a cousin through Walter, matches
Ben but not Ada." The hint says that everything fits. Four ditto marks lose two rows, and so does a name
column that comes last. A name that really has a line break in quotes is read rightly today.

### For the owner to decide
These follow README.md, but each can hurt a user. The worst come first. Examples are on chromosome 21.
1. **The slack can widen a disagreement between a cousin's ends.** The matches are one, one, neither up to
   23 Mb, and then both, one, one. Kay, through Walter, matches Ada at 20–48 and Ben at 19–48. With a slack
   of 3, only Ada's start moves, to 23. So she "doesn't match" at 19–23 and is forced to Edith there,
   with no clash, though her table lists 3 of those 4 Mb. If both start at 20, she's likely Walter.
2. **Bringing in a cousin again gives no warning of what goes or stays.** Ada's table for Kay (15–30), and
   later Ben's alone (35–48), leaves only Ben's segment. And corrected tables, through Edith and with no
   row on 21, leave her old segment there. The preview mentions neither.
3. **A guess that's painted across a short clash becomes evidence.** The matches are both, one, one, apart
   from one, one, one at 24–27, and there's no paint or cousin. At Best guess, the item paints 24–27.
   Once that clash is mended, the whole chromosome is "likely", and the hint says that just one
   explanation has the fewest switches, though the colors were an arbitrary pick.
4. **Tables of the wrong kind are accepted.** A download with rows for Kay and Lou makes them all Kay's,
   and forces Walter under Lou's. GRCh38 positions pass. A row in kilobases (14410 to 30000) counts as
   used, covers nothing, and removes her segments from that chromosome.
5. **A segment that the company left out forces the other color.** If Kay matches Ada at 20–28 and Ben's
   table has only headings, he's forced to Edith there, even if his match was just too short to report.
6. **Two segments can be joined over a gap of twice the slack.** Kay, on the father's side, matches Ada at
   15–27 and 33–48, and the matches change at 30. They become one, so Walter painted before 30 is forced
   after it, though Ada may have switched in the gap.
7. **A short clash hides a longer one.** Kay, on the father's side, matches Ada at 0–48, and 24–26 clashes.
   Ada can be painted Walter before it and Edith after it, and both are said to fit.
8. **Work can go without a question.** Escape empties a form with its pasted tables. A browser that was
   killed 2 s after an edit lost that edit.
