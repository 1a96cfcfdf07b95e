# Four Grandparents Chromosome Painter

A page for *visual phasing*: working out which grandparent each part of three siblings' chromosomes
came from, by where the siblings match one another. It runs in the browser, with no server, and is
written in Stet, whose pages are experimental and have been tried mostly in Chromium.

    stet run --watch    # serves it at http://127.0.0.1:8080 (needs Node 22.15 or later)
    stet test           # runs the tests, many of them in Chromium
    stet prove          # proves the claims
    stet release        # writes the site to site/dist

## Using it
It opens on an invented family with all 22 chromosomes. **Family** renames it or starts a blank one.

1. **Enter matches.** Mark where each pair matches on both copies, on one or on neither, with a brush
   or by position. Each change begins a new *stretch*, which you can split, join or resize.
2. **Paint.** Pick a grandparent, and click or drag along a sibling's paternal or maternal copy. The
   page fills in what's *forced*, hatches what's *likely* and flags each stretch that *clashes*.
   Select a stretch to read why.
3. **Add a known cousin's segment.** That settles which color is whose. If your colors are the wrong
   way round, the page offers to swap them. Try it on chromosome 2.

Your work is kept in the browser, and can be downloaded and opened again. **Guide** lists the keys.

## The rules
An *assignment* gives a grandparent to each of the six copies in a stretch. It's *allowed* if it
agrees with that stretch's matches, cousins and paint. An *explanation* picks an allowed assignment
for each stretch, and a *switch* is a copy changing grandparent from one stretch to the next.

### Proved, for every chromosome
- A maternal copy carries only the mother's parents, and a paternal copy only the father's. That
  holds for paint and for every color that's filled in.
- A stretch clashes exactly when it allows no assignment, and then nothing in it is filled in.
- An unpainted cell is forced exactly when the stretch allows some assignment and all that it allows
  agree on that cell.
- Deductions never overwrite paint. A painted cell is always marked as painted, in its own color,
  even in a clash. Keeping the filled-in colors as paint changes no painted cell, and never makes a
  stretch clash.
- The number of switches is the fewest that any explanation has. A cell is likely only when all the
  explanations with that few agree on it, and the best guess is one of those explanations.
- The facts that are picked to explain a forced color or a clash are facts of that stretch, and are
  enough by themselves.
- Stretches never overlap or leave a gap, and a cousin's segment never ends inside one.

These are claims about the rules' code, for calls that return. They're in analysis.stet,
coloring.stet, facts.stet, stretch.stet and chromosome.stet, in the words of definitions.stet.

### Only tested
- That a cell is left open only when the simplest explanations really disagree on it.
- That splitting, joining, brushing and entering segments put matches and paint where they belong.
- Swapping colors, and choosing which swap to offer.
- Each sibling's share of each grandparent.
- All that's drawn and worded, the pointer and the keys, Undo, saving, and files. A file that breaks
  a rule about sides or stretches is refused.

### What the brief left open
- Forced colors follow from one stretch alone, and take your paint as given. What carries over from
  a neighboring stretch is only ever likely, since a switch is always possible.
- Every switch counts the same, whatever the stretch's length or the parent's sex. An explanation may
  pass through a clashing stretch in any way, so a mistake there doesn't sway its neighbors.
- A cousin is related through one grandparent, or just on one side, and shares a segment through only
  one grandparent. "Doesn't match" is evidence, and "Not compared" isn't. Someone who's related on
  both sides, or an aunt or half sibling, doesn't fit that model.
- A swap moves your paint, so it's only made when you ask. Of swaps that tie, the smallest is offered.
- Joining two stretches keeps only the matches and paint that they share.
- Positions are rounded to whole megabases of GRCh37. The X chromosome is left out.

## The code
It's all in site/src, with the styles in site/styles.

| Part | Files |
|-|-|
| What the user enters | family, stretch, cousin, chromosome, study, gesture, positions, invented |
| What follows from it | assignment, facts, simplest, analysis, definitions, coloring, swap, shares, wording |
| State | work, pointer, keys |
| Views | app, and the rest |

The page uses Stet's look, data table, dialogs, menus, toasts, tooltips, shortcuts, icons, file button
and undo. It leaves out these parts:
- **The data table's grid,** for the board, whose columns are as wide as their stretches and are painted by dragging.
- **zoomable,** since a drag on the board paints and so can't also pan. The inspector's arrows and
  buttons reach a stretch that's too narrow to hit.
- **panes and range_slider,** for the boundaries, since one boundary cuts across all the lanes, and there may be dozens.
- **tabs,** since there's room to show each panel at once.
