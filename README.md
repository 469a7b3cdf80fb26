# Knitting Row Guide

Sweater patterns say things like "decrease at the armhole every 4th row and, at the same time, at the neck every 6th, keeping the lace correct". You enter those instructions one by one, and this page merges them into one spelled-out row at a time. It says what should be on the needle, draws the fabric as it grows, and helps you find the mistake if your count is off.

It has no server, and keeps your pieces in the browser. It's written in Stet, whose pages are experimental, and has been tried only in Chromium. With Stet and Node 22.15 or later, run the first of these commands, and open http://127.0.0.1:8080.

    stet run --watch    # serves the page
    stet test           # runs the tests
    stet prove          # checks the proofs
    stet release        # writes the site to site/dist

## A first piece

The page opens partway through an example. These steps enter a small front of your own. Leave the other boxes as they come.

1. Press **New piece**. Type `26` in **Starting stitches**, and `12` in **Rows, at least**.
2. Press **Add shaping**. Type `Armhole` in **Name**, `3` in **First in row**, `4` in **Every … rows** and `3` in **Times in all**. Press **Save**.
3. Press **Add shaping** again. Type `Neck` in **Name**, and choose "Left edge (end of RS rows)" under **Where**. Type `3` in **First in row**, `6` in **Every … rows** and `2` in **Times in all**. Press **Save**.
4. Type these two lines in **One repeat, with a line for each row**:

       Row 1 (RS): k2, yo, k2tog
       Row 2 (WS): purl

5. Press **All rows**. These are among the twelve that it gives:

| Row | Work | Shaping | Stitches after |
|-|-|-|-|
| Row 1 (RS) | k1, [k2, yo, k2tog] 6 times, k1 | | 26 |
| Row 2 (WS) | p26 | | 26 |
| Row 3 (RS) | k1, ssk, k2, [k2, yo, k2tog] 4 times, k2, k2tog, k1 | Armhole and Neck | 24 |
| Row 7 (RS) | k1, ssk, k1, [k2, yo, k2tog] 4 times, k4 | Armhole | 23 |
| Row 9 (RS) | k3, [k2, yo, k2tog] 4 times, k1, k2tog, k1 | Neck | 22 |

In row 3, the decreases break the repeat at each edge. Those two turn plain, and the other four stay in their columns. To work through the piece, press **Knit**, and then **Row done** after each row.

## Words that are used below

- A **margin** is the stitches at an edge that are kept plain. It has the edge stitches, and any that decreases have left there.
- A **make-up** is a decrease or an increase that you missed, and work in a later row so that you needn't unpick.
- A **panel** is a set number of repeats, such as one cable, with plain stitches on each side.
- A **division** parts the piece into two **halves** at the neck.
- A **snag** is a row that can't be knitted. The guide stops before it, and says why.

## What's proved and what's only tested

A proof covers every piece that you could enter. A test covers only the pieces that it tries.

### Proved

- **Each row uses exactly the stitches that the row before it left.** Its steps use up the needle, make the count that's given for them, and never ask for zero or fewer of anything. That holds for each half, and for the two together.
- **You get all the shaping that you entered, and no other.** "Every 4th row, 6 times" falls six times at each of its edges, in the right rows, and merging loses and adds nothing, at the neck too. Apart from your make-ups, the guide follows that schedule, and each row moves each edge by just what's due.
- **A repeat that no longer fits becomes plain stitches, without shifting the rest.** The repeats are the ones that were read from your pattern. They come in whole widths of its widest line, and keep their columns, which are where you put them or else centered. They stay out of the edge stitches, but for as many as a missed increase has left that edge short.
- **Dividing loses no stitch and shifts no repeat.** The rows have two halves from the dividing row on, and not before. In that row, the halves and the neck use the whole needle, each half gets a stitch, and the neck is placed as the rules below say. Each half that has stitches is worked once in a row, with its own shaping and the same pattern line, and no repeat spans the gap.
- **No row has more repeats than its panel,** in both halves together, and none lies outside it, whatever the shaping and make-ups. The panel is placed as the rules below say, in a mirrored copy too, and one that doesn't fit is refused and gives no rows.
- **A line that's labeled for one side is never given on the other.** The rows alternate sides, and take the pattern's lines in turn. A pattern is refused for its sides only if a line would fall on the wrong one, and you're told to change a setting just when that would mend it.
- **The guide stops only when it's finished, or at a real snag.** With no snag, it has all the shaping and any division, and all your rows unless every stitch is bound off first. It never runs on beyond those. If a snag blames one half, that's the half at fault.
- **The tallies agree with the needle,** with make-ups too. Each instruction has a tally, as does a neck that binds off any stitches. Each counts its own stitches in the rows that are done, out of the total that you entered, and gives its next row until it gets there. The starting count and the tallies add up to what's on the needle.
- **Unpicking restores every counter.** The counters are worked out from your place, and are never another row's. However you knit on from a place, unpicking to it gives back the same piece and counters, with no steps ticked. That supposes that you haven't edited the instructions, and that any mistake that you've made up or taken back was in the rows that you unpick. A mistake is forgotten just when its own row is unpicked.
- **A wrong count lists the rows that could explain it.** A recent shaping change that you left out, wholly or in part, is listed under its own row. None is listed that's still to come, would have the opposite effect, or can't bear on the half that you counted. Any repeats that you're told to count from aren't plain, and are in a finished row as the guide now gives it.
- **A make-up only puts shaping off.** It never loses or doubles any, and is refused just when it would cut the guide short.
- **A make-up is stopped if it would cost a later row a repeat,** until you agree. That's checked on every make-up, by comparing the guide with it and without. The check misses no stitch of a repeat in any row that's still to be knitted, stops only for a real loss, and names the first such row. A line that's all plain doesn't count.

### Proved for one row, and only tested from row to row

These proofs suppose that the guide gives each row the right margins and plain stitch, in each half, around a panel and after a missed stitch.

- **A repeat that fits is worked,** if it fits between the margins and the shaping, and inside any panel. It isn't proved that the margins are always as narrow as they could be, but only that widening an edge with no decrease narrows its margin as the rules below say.
- **Binding off or increasing doesn't turn a repeat plain,** where that's the edge's only shaping in the row and the line isn't all plain. It costs only the margin, and any stitches that are bound off or become edge stitches.
- **A repeat that a decrease has broken doesn't come back until that edge is widened,** apart from one that you knitted while an increase there was missing. What's proved is that the next margin has room for the edge stitches and those that decreases left, and otherwise shrinks no faster than the edge does.
- **Two halves share a panel by the rule below.** Halves that don't overlap cost each other nothing, and a repeat goes to a half that has room for it, which keeps it while it has room.
- **A make-up adds no repeat to a finished row,** beyond those that it's handed as what you were told. That it's handed the right ones, that it keeps all that you had stitches for, and that the count check counts only from those, are only tested.

### Only tested

- Reading the stitch pattern, its labels and its widest line is only tested, and so is that a shorter line matches its typed-out form stitch for stitch.
- Which steps do the shaping, and their order, are only tested. That includes when a stitch is looped on or slipped back, which half comes first, and joining the second ball.
- Putting steps, snags and refusals into words is only tested, and so is that you keep your place through a refusal, a snag or an edit.
- In the count check, the list's order, the numbers to count at each edge, the other hints and which make-ups are offered are only tested.
- No proof reaches the screens. So what each button does is only tested, including asking you before a make-up. So are the pictures, saving, files, and mirroring apart from the panel's place.

Printing and "Keep the screen on" have no tests. The proofs don't rule out a panic, which is a run-time error, and they take on trust how many stitches each kind of stitch and step uses.

As a second opinion, a model knitter follows the printed words of generated pieces of up to 40 rows, whole and divided, and of a few at the largest size. She tries four stitch patterns and none, centered or not, with and without a panel, and with and without make-ups. The repeats between a slip and its make-up are left to another test, which knits, unpicks and makes up at random.

## The screens

- **Instructions** takes the starting count, the shaping, any division and the stitch pattern. You can download a piece there, or open one.
- **Knit** shows the next row, with each half's steps and count under its name. Tick a step if you have to stop partway. Ticks run through the halves in the order that they're worked, and **Row done** (N) and **Unpick a row** (U) take the whole row.
- **Is your count off?** (C) lists the rows, of the last 12, where a missed decrease or increase would explain what you counted. You can look further back, unpick to one of them, or make it up in the next row.
- **All rows** writes out the whole piece, to print or to pick up from.
- The menu of pieces can copy a piece, mirror it or delete it.

## The rules

### Shaping

- A piece is knitted flat and shaped at its edges. Right and left are as seen from the right side.
- Decreases are made just inside the edge stitches. The stitch that one leaves stays in the margin until that edge is widened, by a row that adds more there than it takes away. That stops a broken cable from coming back a row later.
- From the row after an edge is widened with no decrease, its margin is just the edge stitches, however many were added. With no edge stitches, an increase leaves the outermost stitch plain, even if it would complete a repeat.
- Binding off and casting on begin a row, so they wait one row if the yarn is at the other edge. A cast-on and a bind-off at one edge of one row cancel out, and the tallies count both.
- An increase is a kfb or pfb, outside any decrease, in an edge stitch or another that would be plain in that row anyway. If there are too few of those, the rest are backward loops at the very edge: "loop on 1". A loop uses no stitch, is drawn as a plain one, and is an increase to the tallies, the count check and make-ups.
- If the stitch that a bind-off leaves on the right needle is the first of a repeat that would otherwise be worked, it's slipped back: "bind off 6 and slip 1 back".
- Nothing is looped on or slipped back in a row whose pattern line is all plain stitches. Nor is it at an edge that has two kinds of shaping in that row, counting make-ups, so a repeat there can turn plain for that one row.

### Stitch patterns

- You type one repeat, with a line for each row. Each line has to make as many stitches as it uses, up to 100.
- A shorter line, such as `purl`, has to divide evenly into the widest. It gives the same stitches as it would if it were typed out to that width, in a panel too, and is worded as it was typed.
- A count repeats the one stitch or bracketed group just before it, as in `k2, (yo, k2tog) twice`. After a comma it's refused, unless it stands alone after a group. It's also refused if it runs into an opening bracket with no comma between, as in `k2 3(yo, k2tog)`. `k 2` and `knit 2` are only spellings of k2, and likewise for purl and slip, so a bracket may follow those.
- `across` has to end a line and cover all of it. So `k2, p2 across` is read, and `k1, (yo, k2tog) across` is refused.
- A line may have a label with its own number, as in `Row 2 (WS): purl`. A number there is ignored as a stitch count if it's followed by the whole word st, sts, stitch or stitches, with or without a space, as in `Row 1 (8 sts)`. It needn't match the line's width. In a label with no other number for its row, `1st` or `21st` is that number. Letter case never matters in a label.
- A label for several rows is refused. That's any that has the whole word "rows" or "every", or more than one number apart from stitch counts. The refusal names the line, and says to give every row its own line, labeled with just its own number.
- A label names a side if it has the whole words RS, WS, right side or wrong side. Punctuation counts as a space, so "right-side" names one, and "R.S." doesn't. A label with both sides names neither.
- If a line would ever fall on the side opposite to its label, however short the piece, the pattern is refused. The refusal names a line and its side. It says to change "Row 1 is on the" or "Begin at pattern row" if that would help, and otherwise asks for an even number of lines, labels that alternate, or both.
- A pattern that names no side isn't checked. Its lines are worked in turn on whichever side comes, so it can come out on the inside.
- The ready-made patterns and the examples have their first line labeled as a right-side row. Choosing a ready-made pattern begins at its row 1, or at its last row if the piece begins on the wrong side.

### A panel

- A piece has at most one panel, in one stitch pattern. "Repeats across" takes 1 to 500, and gives as many repeats as fit if it's empty. The number is kept when you choose a ready-made pattern, and also when there's no pattern, though it has no effect then.
- The panel is that many times as wide as the widest line. It's centered on the starting stitches, with any odd stitch on the left, or else begins at "A repeat begins at stitch" and runs toward the left edge.
- It stays at that place in the fabric, and the rest of the row is plain, apart from its shaping. Shaping that reaches it turns its repeats plain by the usual rules, and widening never adds to it.
- If it doesn't lie between the edge stitches of the starting stitches, the pattern is refused. The refusal gives the panel's width, and says what to change. A clash of sides is reported first.
- Two halves share the one panel. Where they're widened past each other at the neck, a repeat that both have room for goes to the half that had room first, or to just one if they tie. That half has it until its neck edge loses it or it's all bound off. Until then the other works it plain, even if an outer edge has cut it from the first. So there, one half's shaping or make-ups can change the other's repeats.

### Dividing for the neck

- A piece has at most one division, which gives a row and how many stitches to bind off. The guide runs at least to that row.
- The neck is centered on the starting stitches, with any odd stitch going to the left half. It stays at that place in the fabric, whatever shaping or make-ups come first.
- Both halves are worked at once, each with its own ball. The right half is first on the right side, and the left half on the wrong side. A half may be all bound off by its own shaping, even in the dividing row, and then rows have only the other.
- Each half follows all the rules for a row, with edge stitches and a margin at its neck edge too. If an outer edge's margin reaches past the place where the piece divides, the rest of it becomes the other half's neck margin.
- In the dividing row, the second half begins with "join a second ball". The neck is an ordinary bind-off at that half's neck edge, named "Center neck". So it's among that half's stitches until that row is done, another bind-off there joins it, and a cast-on cancels it.
- "Right edge", "Left edge" and "Each edge" are the outer edges. The right half's neck is a left edge, and the left half's is a right edge, for the lean of a decrease and for waiting a row.
- The picture keeps every stitch in its column, so halves that are widened past each other overlap, as the fabric would.

### Snags and refusals

- A row is a snag if it has too few stitches for its shaping, in either half. In judging that, each increase needs a stitch, even one that could be looped on.
- A row is also a snag if it shapes a neck edge that isn't there yet or a half that's all bound off, divides off a half with no stitches, or passes the limit on stitches or rows. A bind-off or cast-on that waits is judged by the row that it waits for.
- A refused stitch pattern gives no rows, and leaves your typing and settings as they are.
- You keep your place through a refusal, a snag, or an edit that ends the guide before it. Unpicking, the tallies and the count check wait until the guide reaches your place again, or you choose an earlier row under All rows.

### A wrong count

- Once the dividing row is done, you say which half you counted. The list has that half's shaping, and the other outer edge's from before the dividing row, which can't be made up in this half. The neck's bind-off is listed for the half that worked it.
- Repeats from before the dividing row are suspected for either half, but aren't counted from unless they all lie in this one.
- You're told to count outward from a panel even if its lines are one stitch wide. You aren't told to count from a panel's repeats that have since left the needle, or that half of it, even if it has been widened over them again.

### Make-ups

- Once you've made up a missed decrease, the rows since then count the extra stitch, since it's really there. It makes no room for a repeat, so one that a bind-off would have cut into stays plain.
- A finished row keeps just the repeats that you were told to knit, in their columns, even where a missed increase leaves it short of edge stitches. One is shown as plain only if your stitches were too few for it and the row's shaping.
- The row that makes up an increase keeps the repeats that it was to have in the same way, unless that edge has two kinds of shaping there. Edge stitches stay out of the repeats everywhere else.
- If a make-up would cost a later row a repeat, the page names the first such row, suggests a later row or unpicking, and asks whether to go ahead. Confirming does nothing if another tab has changed the pieces since you were asked.
- A row that you unpick is given again as it's now shown, until you unpick the row that missed the stitch.
- What you were told isn't stored. It's worked out from the instructions and your make-ups, in the order that you made them. So editing the instructions, or pressing "It wasn't missed", can change rows that you've knitted.

### Copies

- A copy begins at row 1, with no make-ups.
- A piece can be mirrored, for the other front, once its stitch pattern can be read and any panel fits. The shaping, the repeats and any halves change places. An odd stitch at the neck goes to the other half, even after the division is edited.
- A panel is as far from the opposite edge. Unless that's where it already is, the copy has "A repeat begins at stitch" filled in.
- Each repeat's own stitches aren't reversed. So cables twist the same way on both fronts, and an off-center motif, such as Diamond lace's, sits a stitch away from its mirror image.
- A mirrored copy can have a snag that its original doesn't, since its bind-offs wait for other rows.

### Saved pieces

- A piece from an earlier build has all its rows worked out by today's rules. If those refuse its pattern, it keeps its typing and its place.
- A saved piece may have a ready-made pattern with no label, whose sides aren't checked. Label a line, or choose the pattern again, to have them checked.
- Pieces are saved in the storage area `:unsent`, which outlasts a killed browser. Any in `:local` are shown until the first change, and aren't updated, so a build that only knows `:local` wouldn't see later work.
- A build from before panels would drop "Repeats across", and fill the row. One from before divisions would drop a piece's division, and couldn't read pieces that have shaping at a neck edge.
- Pieces that can't be read get a warning until the next change, and no download. The browser keeps their text, but the page has no way to get it back.

### Limits

- A piece has up to 600 rows, and up to 500 stitches in both halves together. A picture of more than 25,000 stitches shows only the outline.
- Outside the shaping and division forms, a number that's out of range gets only a general notice, which doesn't give the limit.
- Deleting a piece doesn't ask first, but has an Undo. Any Undo goes back just one step. It lasts for ten seconds or until the next change, which includes opening another piece.

## The code

`site/src/rules` has the rules and their claims, with no vars or views. `site/src/work.stet` has the state, and `site/src/views` has the screens.

Start at `row.stet`, which works one ball's stitches, `course.stet`, which puts the halves of a row together, and `guide.stet`, which works out the whole piece. `margins.stet` has what a row hands on to the next, and `bounds.stet` has where one row's repeats may go, which a panel or a make-up can change. `make_ups.stet` has what a make-up does, and `loss.stet` finds any repeat that it would cost. The folder `proofs` has the lemmas about tallies and unpicking.

The tests share their sample pieces in `pieces.tests`, and their helpers in `helpers.tests`, `generators.tests` and `views/browsing.tests`. The model knitter is in `knitter.tests` and `excuses.tests`, and `knitting.tests` runs her. The random make-ups are in `make_ups.tests`.

The page uses Stet's look, icons, tabs, menus, dialog, toasts, shortcuts, uploads and data table. It leaves out `sortable`, since the order of instructions means nothing; `zoomable`, since the picture is an overview and isn't knitted from; `tooltips`, since abbreviations are spelled out under the row, where a touch screen shows them too; and `panes` and `combobox`, since there's nothing to resize and every list of choices is short.
