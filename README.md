# Knitting Row Guide

Sweater patterns say things like "decrease at the armhole every 4th row and, at the same time, at the neck every 6th, keeping the lace correct". This page merges all of that into one spelled-out row at a time, says what should be on the needle, and draws the fabric as it grows. It has no server, and keeps your pieces in the browser.

It's written in Stet, whose pages are experimental. It has been tried only in Chromium.

    stet run --watch    # serves it at http://127.0.0.1:8080, with Node 22.15 or later
    stet test
    stet prove
    stet release        # writes the site to site/dist

## Using it

It opens partway through an example. Press **New piece** to enter your own.

- **Instructions** takes the starting count, each shaping instruction by itself, and one repeat of the stitch pattern, with a line for each row, such as `Row 1 (RS): k2, (yo, k2tog) twice`. You can download a piece there, or open one.
- **Knit** shows the next row. Press **Row done** (N) or **Unpick a row** (U), and tick a step if you have to stop partway.
- **Is your count off?** (C) lists the rows, of the last 12, where a missed decrease or increase would explain what you counted. You can look further back, unpick to one of them, or make it up in the next row.
- **All rows** writes out the whole piece, to print or to pick up from.
- The menu of pieces can make a mirrored copy, for the other front.

## The rules that it keeps

**Each row uses exactly the stitches that the row before it left.** It's proved that a row's steps use up the needle, make the count that's given for them, and never ask for zero or fewer of anything. It's also proved that a row has all the shaping that's scheduled for it. Making that schedule from "every 4th row, 6 times", deciding where the guide ends, and putting steps into words are only tested.

**A repeat that no longer fits at an edge becomes plain stitches, without shifting the rest.** It's proved that repeats are whole, that they always begin a whole number of repeats from one fixed point in the fabric, and that less than one repeat is left plain beyond an edge's margin and shaping. The margin's width and reading the stitch pattern are only tested.

**A line that's labeled for one side is never given on the other.** It's proved that the rows alternate sides, take the pattern's lines in turn, and are each on the side that was read from their line's label. It's also proved that the check of the sides objects only if some line would fall on the other side, and that it blames the two settings just when changing either would put every line on its side. Reading the side from a label, and wording the refusal, are only tested.

**A refusal never loses your place.** That's only tested. If you've knitted any rows, the tallies and the count check wait until the pattern is mended.

**Unpicking restores every counter.** No counter is stored: they're all worked out from your place. It's proved that knitting any number of rows and unpicking them gives back the same place. The tally for each instruction is only tested, and so is unpicking after a make-up.

For a wrong count, it's proved that the search finds any one recent shaping change that was left out, and never one that's still to come or would have the opposite effect. Grouping and ordering those, and the hints about lace, are only tested. It's proved that a make-up only puts shaping off, and never loses or doubles it.

The proofs take on trust how many stitches each kind of stitch and step uses. As a second opinion on the steps, a model knitter (`knitter.tests`) follows the printed words of generated plans. The screens, pictures, saving and files are only tested. Printing and "Keep the screen on" have no tests.

## Decisions and limits

- A piece is knitted flat and shaped at its edges, with up to 500 stitches and 600 rows. For a divided neck, enter each shoulder as a piece. Right and left are as seen from the right side.
- Each line of a repeat has to make as many stitches as it uses, up to 100. A shorter line, such as `purl`, has to divide evenly into the widest, and is fitted by its own width.
- A line may have a label with its own number, as in `Row 2 (WS): purl`. A label names a side if it has the whole words RS, WS, right side or wrong side, in any letter case. Punctuation counts as a space, so "right-side" does too. A label with both sides names neither.
- If a line would ever fall on the side opposite to its label, however short the piece, the pattern is refused and no row is offered. Your typing, settings and place stay as they are. The refusal names a line and its side, and says what would mend it: "Row 1 is on the" or "Begin at pattern row" where changing one would help, and otherwise an even number of lines, labels that alternate, or both.
- A pattern that names no side isn't checked. Its lines are worked in turn on whichever side comes, so it can come out on the inside. That goes for saved pieces too, including one that has a ready-made pattern with no label. Label a line, or choose the pattern again, to have it checked.
- The ready-made patterns and the examples have their first line labeled as a right-side row. Choosing a ready-made pattern begins at its row 1, or at its last row if the piece begins on the wrong side.
- Decreases are made just inside the edge stitches, and the stitch that one leaves stays plain. That's the margin, which stops a broken cable from coming back a row later. Increases are a kfb or pfb in the edge stitch.
- Binding off and casting on begin a row, so they wait one row if the yarn is at the other edge.
- If the shaping can't be knitted, the guide stops before that row and says why.
- Once you've made up a missed decrease, the rows since then count the extra stitch, since it's really there. Unpicking the row that missed it forgets the mistake.
- A picture of more than 25,000 stitches shows only the outline.

## The code

`site/src/rules` has the rules and their claims, with no vars or views. Start at `row.stet` and `guide.stet`. `site/src/work.stet` has the state, and `site/src/views` has the screens.

The page uses Stet's look, icons, tabs, menus, dialog, toasts, shortcuts, uploads and data table. It leaves out `sortable`, since the order of instructions means nothing; `zoomable`, since the picture is an overview and isn't knitted from; `tooltips`, since abbreviations are spelled out under the row, where a touch screen shows them too; and `panes` and `combobox`, since there's nothing to resize and every list of choices is short.
