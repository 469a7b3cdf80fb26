# Knitting Row Guide

Sweater patterns say things like "decrease at the armhole every 4th row and, at the same time, at the neck every 6th, keeping the lace correct". This page merges all of that into one spelled-out row at a time, says what should be on the needle, and draws the fabric as it grows. It has no server, and keeps your pieces in the browser.

It's written in Stet, whose pages are experimental. It has been tried only in Chromium.

    stet run --watch    # serves it at http://127.0.0.1:8080, with Node 22.15 or later
    stet test
    stet prove
    stet release        # writes the site to site/dist

## Using it

It opens partway through an example. Press **New piece** to enter your own.

- **Instructions** takes the starting count, each shaping instruction by itself, and one repeat of the stitch pattern, with a line for each row, such as `Row 1 (RS): k2, (yo, k2tog) twice`. **Repeats across** keeps the pattern to a panel of so many repeats, on a plain ground. The screen also takes a division for the neck: its row, and how many stitches it binds off. You can download a piece there, or open one.
- **Knit** shows the next row. Press **Row done** (N) or **Unpick a row** (U), and tick a step if you have to stop partway. From the dividing row on, a row has each half's steps and count under its name.
- **Is your count off?** (C) lists the rows, of the last 12, where a missed decrease or increase would explain what you counted. You can look further back, unpick to one of them, or make it up in the next row. If that would cost a repeat, you're asked first. Once the dividing row is done, you say which half you counted.
- **All rows** writes out the whole piece, to print or to pick up from.
- The menu of pieces can make a mirrored copy, for the other front, once the stitch pattern can be read and any panel fits. The shaping, the repeats and any halves change places, but each repeat's own stitches aren't reversed.

## The rules that it keeps

Each rule says how much of it is proved. The gaps that several share come last.

**Each row uses exactly the stitches that the row before it left.** It's proved that a row's steps use up the needle, make the count that's given for them, and never ask for zero or fewer of anything. In a divided piece, that's proved of each half, and of the two together.

**Dividing loses no stitch and shifts no repeat.** It's proved that the rows have two halves from the dividing row on, and not before. In that row, the halves and the neck use the whole needle, and each half gets at least one stitch. The neck is centered on the starting stitches, with any odd stitch on the side that the piece says, whatever shaping or make-ups came first. Each half that has stitches is worked once in a row, with its own shaping and the same pattern line. Its repeats stay in their old columns, and none spans the gap. All of that is proved. Which half comes first, and joining the second ball, are only tested.

**You get all the shaping that you entered, and no other.** It's proved that "every 4th row, 6 times" is scheduled six times at each of its edges, in the right rows, and that merging the instructions loses and adds nothing. That includes the neck edges and the neck's own bind-off. It's also proved that the guide follows that schedule, apart from your make-ups, and that each row moves each edge by just what's due. Which steps move it, and their order, are only tested.

**The guide stops only when it's finished, or at a real snag.** It's proved that a guide with no snag has all the shaping and any division, and all your rows unless every stitch is bound off first, and that no guide runs on beyond those. It's also proved that a snag is real. Either the stitch pattern is refused, or the next row has too few stitches, in the half that's blamed if there are two, or that row would shape a neck edge that isn't there, divide off a half with no stitches, or pass 500 stitches or 600 rows.

**A repeat that no longer fits at an edge becomes plain stitches, without shifting the rest.** It's proved that the repeats are the ones that were read from your pattern, that they're whole, and that they stay out of the edge stitches, but for as many as a missed increase has left that edge short. It's proved that they stay in the same columns from row to row, which are where you put them, or else centered.

**A shorter line gives the same stitches as that line typed out in full.** It's proved that every row has the pattern only in whole repeats of the widest line, and in their columns, with or without a panel. That the two guides then match stitch for stitch is only tested.

**A repeat that fits is worked.** That's only partly proved. Each edge has a *margin* of stitches that are kept plain: the edge stitches, those that decreases have left, and any outside a panel. For a single row, it's proved that every repeat that fits between the margins and the shaping is worked, but not that the margins are always as narrow as they could be. It's proved that a row that widens an edge, and has no decrease there, leaves just the edge stitches as that edge's margin, however many it adds. With no edge stitches, an increase leaves one.

**No row has more repeats than you asked for.** It's proved that a row's repeats, in both halves together, cover no more stitches than that many of the widest line, and that none lies outside the panel, whatever the shaping and make-ups. It's proved that the panel is centered or begins where you put it, that one that doesn't lie between the edge stitches is refused and gives no rows, and that a mirrored copy has it as far from the opposite edge. The rule by which two halves share a panel is proved for one row at a time: halves that don't overlap cost each other nothing, a repeat goes to a half whose neck edge leaves room for it, and that half keeps it while it has room. That the guide applies this rule rightly is only tested, and so is that a piece with the box empty reads as it always did.

**Binding off or increasing doesn't turn a repeat plain,** where that's the edge's only shaping in the row, unless some of the repeat's own stitches are bound off or become edge stitches. For a single row whose line isn't all plain, it's proved that such an edge costs no repeat beyond those stitches and its margin. The choice between a kfb and a loop is only tested, and so is that other rows have no loop or slip.

**A repeat that a decrease has broken doesn't come back until that edge is widened,** apart from one that you knitted while an increase there was missing. That's only tested as a whole. For a single row, it's proved that the next margin has room for the edge stitches and those that decreases left, and shrinks no faster than the edge does, unless the edge is widened.

**A line that's labeled for one side is never given on the other.** It's proved that the rows alternate sides, take the pattern's lines in turn, and are each on the side that was read from their line's label. It's also proved that a pattern is refused for its sides only if some line would fall on the side opposite to its label, and that you're told to change "Row 1 is on the" or "Begin at pattern row" just when either would mend it.

**A refusal never loses your place,** and nor does a snag or an edit that ends the guide before it. That's only tested. Unpicking, the tallies and the count check wait until the guide reaches your place again, or you choose an earlier row under All rows. It's proved that the counters are never those of another row than yours.

**The tallies agree with the needle.** It's proved that each instruction has a tally, as does a neck that binds off any stitches. Each counts just its own stitches in the rows that are done, out of the total that you entered, and gives its next row until it reaches that total. It's also proved that the starting count and the tallies add up to what's on the needle, in both halves together. All of that holds with make-ups too.

**Unpicking restores every counter.** No counter is stored: they're all worked out from your place. It's proved that however you knit on from a place, unpicking to it gives back the same piece and counters, with no steps ticked, across a division too. That supposes that you haven't edited the instructions meanwhile, and that any mistake that you've made up or taken back was in the rows that you unpick. It's also proved that a mistake is forgotten just when its own row is unpicked.

**A wrong count lists the rows that could explain it.** It's proved that if you left out one recent shaping change, wholly or in part, it's listed under its own row, and that the list has none that's still to come or would have the opposite effect. For a half, that's proved of its own shaping and all from before the dividing row, and no other is listed. It's proved that the repeats that you're told to count from aren't plain, and are in a finished row as the guide now gives it. The list's order, the numbers to count at each edge, the other hints and which make-ups are offered are only tested.

**A make-up only puts shaping off.** It's proved that it never loses or doubles any, and is refused just when it would cut the guide short.

**A finished row keeps the repeats that you were told to knit, and the count check counts only from those.** That's only tested as a whole, by knitting, unpicking and making up at random (`make_ups.tests`). For a single finished row, it's proved that working it out again gives it no repeat beyond those that it's handed as told. That it's handed the right ones, and keeps all that you had stitches for, is only tested.

**A make-up never costs a later row a repeat without asking you first.** That's checked on every make-up, by comparing the guide with it and without. It's proved that the check misses no stitch of a repeat in any row that's still to be knitted, in either half, that it stops a make-up only for a real loss, and that it names the first such row. A line that's all plain stitches doesn't count. That the page then asks, and goes ahead only if you confirm, is only tested.

These gaps apply to all of the rules:

- Reading the stitch pattern, its labels and its widest line is only tested. So is putting steps, snags and refusals into words.
- What's proved of a single row supposes that the guide gives it the right margins and plain stitch. That's only tested, from row to row, in each half, around a panel and after a missed decrease.
- No proof reaches `work.stet` or the views. So which rule a button calls, and the screens, pictures, saving and files, are only tested, as is mirroring apart from the panel's place. Printing and "Keep the screen on" have no tests.
- The proofs don't rule out a panic, and they take on trust how many stitches each kind of stitch and step uses.

As a second opinion, a model knitter (`knitter.tests`) follows the printed words of generated plans of up to 40 rows, whole and divided, and of one of each at the largest size. She tries four stitch patterns and none, centered or not, with and without a panel, and with and without make-ups. In the rows between a slip and its make-up, she leaves it to `make_ups.tests` to say which repeats are worked.

## Decisions and limits

- A piece is knitted flat and shaped at its edges, with up to 500 stitches and 600 rows. Right and left are as seen from the right side.
- Each line of a repeat has to make as many stitches as it uses, up to 100. A shorter line, such as `purl`, has to divide evenly into the widest. It's worked on just the stitches that it would cover if it were typed out to that width, and is worded as it was typed.
- A count repeats the one stitch or bracketed group just before it. After a comma it's refused, unless it stands alone after a group. It's also refused if it runs into an opening bracket with no comma between, as in `k2 3(yo, k2tog)`. `k 2` and `knit 2` are only spellings of k2, and likewise for purl and slip, so a bracket may follow those. `across` has to end a line and cover all of it, so `k2, p2 across` is read, and `k1, (yo, k2tog) across` is refused.
- A line may have a label with its own number, as in `Row 2 (WS): purl`. A number there is ignored if it's followed by the whole word st, sts, stitch or stitches, in any letter case, with or without a space, as in `Row 1 (8 sts)`. It needn't match the line's width. In a label with no other number for its row, `1st` or `21st` is that number.
- A label for several rows is refused. That's any that has the whole word "rows" or "every", in any letter case, or more than one number apart from stitch counts. The refusal names the line, and says to give every row its own line, labeled with just its own number. A saved piece keeps its typing and its place.
- A label names a side if it has the whole words RS, WS, right side or wrong side, in any letter case. Punctuation counts as a space, so "right-side" does too. A label with both sides names neither.
- If a line would ever fall on the side opposite to its label, however short the piece, the pattern is refused and no row is offered. Your typing, settings and place stay as they are. The refusal names a line and its side, and says what would mend it: "Row 1 is on the" or "Begin at pattern row" where changing one would help, and otherwise an even number of lines, labels that alternate, or both.
- A pattern that names no side isn't checked. Its lines are worked in turn on whichever side comes, so it can come out on the inside. That goes for saved pieces too, including one that has a ready-made pattern with no label. Label a line, or choose the pattern again, to have it checked.
- The ready-made patterns and the examples have their first line labeled as a right-side row. Choosing a ready-made pattern begins at its row 1, or at its last row if the piece begins on the wrong side.
- Decreases are made just inside the edge stitches, and the stitch that one leaves stays plain until that edge is widened, by a row that adds more there than it takes away. That's the margin, which stops a broken cable from coming back a row later.
- An increase is a kfb or pfb, outside any decrease, in an edge stitch or another that would be plain in that row anyway. If there are too few of those, the rest are backward loops at the very edge: "loop on 1". A loop uses no stitch, is drawn as a plain one, and is an increase to the tallies, the count check and make-ups.
- From the row after an edge is widened with no decrease, every repeat that fits inside the edge stitches is worked. With no edge stitches, just the outermost stitch stays plain after an increase, even if it would complete a repeat.
- If the stitch that a bind-off leaves on the right needle is the first of a repeat that would otherwise be worked, it's slipped back and the repeat is worked: "bind off 6 and slip 1 back".
- Nothing is looped on or slipped back in a row whose pattern line is all plain stitches. Nor is it at an edge that has two kinds of shaping in that row, counting make-ups, so a repeat there can still turn plain for that one row.
- Binding off and casting on begin a row, so they wait one row if the yarn is at the other edge. A cast-on and a bind-off at one edge of one row cancel out, and the tallies count both.
- If the shaping can't be knitted, the guide stops before that row and says why. In judging that, each increase needs a stitch, even if it could be looped on.
- A mirrored copy doesn't reverse its repeats. So cables twist the same way on both fronts, and an off-center motif, such as Diamond lace's, sits a stitch away from its mirror image.
- Deleting a piece doesn't ask first. It has an Undo, for ten seconds or until the next change, which includes opening another piece.
- Pieces that can't be read get a warning until the next change, and no download. The browser keeps their text, but the page has no way to get it back.
- Pieces are saved in the storage area `:unsent`, which outlasts a killed browser. Any in `:local` are shown until the first change, and are then left as they were, so a build that only knows `:local` wouldn't see later work.
- A build from before panels would drop "Repeats across", and fill the row.
- A build from before divisions would drop a piece's division, and couldn't read pieces that have shaping at a neck edge.
- A picture of more than 25,000 stitches shows only the outline.

### Making up a missed stitch

- Once you've made up a missed decrease, the rows since then count the extra stitch, since it's really there. It makes no room for a repeat, so one that a bind-off would have cut into stays plain.
- A make-up never adds a repeat to a finished row. That row keeps each repeat that you were told to knit, in its columns, even where a missed increase leaves it short of edge stitches. It's shown as plain only if your stitches were too few for that repeat and the row's shaping.
- The row that makes up an increase keeps the repeats that it was to have in the same way, and loops on where there's no plain stitch to increase in. If that edge has two kinds of shaping there, it can't loop on, and may lose one. Edge stitches stay out of the repeats everywhere else.
- A make-up that would cost a later row a repeat names the first such row, and suggests a later row or unpicking. Confirming does nothing if another tab has changed the pieces since you were asked.
- Unpicking the row that missed a stitch forgets the mistake. Until then, a row that you unpick is given again as it's now shown.
- What you were told isn't stored. It's worked out from the instructions and your make-ups, in the order that you made them. So editing the instructions, or pressing "It wasn't missed", changes the finished rows too, and a piece from an earlier build has all its rows worked out by today's rules.

### Dividing for the neck

- A piece has at most one division. It's centered, and both halves are worked at once, each with its own ball. The 500 stitches are for both halves together.
- The neck is centered on the starting stitches, and stays at that place in the fabric, whatever shaping or make-ups come first. Any odd stitch goes to the left half. A mirrored copy gives it to the other half, and goes on doing so when its division is edited.
- The guide runs at least to the dividing row. From there on, the right half is first on the right side, and the left half on the wrong side. Once a half is all bound off, rows have only the other.
- Each half follows all the rules for a row, with edge stitches and a margin at its neck edge too. Both take the same pattern line. If an outer edge's margin reaches past the place where the piece divides, the rest of it becomes the other half's neck margin.
- In the dividing row, the second half begins with "join a second ball". The neck is an ordinary bind-off at that half's neck edge, named "Center neck". So it's among that half's stitches until that row is done, another bind-off there joins it, and a cast-on cancels it. It has a tally, unless it binds off nothing.
- "Right edge", "Left edge" and "Each edge" are the outer edges. The right half's neck is a left edge, and the left half's is a right edge, for the lean of a decrease and for waiting a row.
- The guide stops before a row that shapes a neck edge that isn't there yet, that would divide off a half with no stitches, or in which a half has too few for its shaping. A bind-off or cast-on that waits is judged by the row that it waits for. A half may be all bound off by its own shaping, even in the dividing row, and any later shaping for it is a snag in that shaping's row.
- Ticks run through both halves in the order that they're worked. Row done and Unpick take the whole row.
- A wrong count in one half lists that half's shaping, and the other outer edge's from before the dividing row, which can't be made up in this half. The neck's bind-off is listed for the half that worked it. Repeats from before the dividing row are suspected for either half, but aren't counted from unless they all lie in this one.
- The picture keeps every stitch in its column, so halves that are widened past each other at the neck overlap, as the fabric would.

### A panel

- A piece has at most one panel, in one stitch pattern. "Repeats across" takes 1 to 500. Left empty, it gives as many repeats as fit. With no stitch pattern, the number is kept and has no effect, and choosing a ready-made pattern keeps it too.
- The panel is that many times as wide as the widest line. A shorter line is worked just where a whole repeat of the widest would be. The rest of the row is plain, apart from its shaping.
- The panel is centered on the starting stitches, with any odd stitch on the left, or else begins at "A repeat begins at stitch" and runs toward the left edge. It stays at that place in the fabric. Shaping that reaches it turns its repeats plain by the usual rules, and widening never adds to it.
- If it doesn't lie between the edge stitches of the starting stitches, the pattern is refused, as an unreadable one is. The refusal gives the panel's width, and says what to change. A clash of sides is reported first.
- A mirrored copy has the panel as far from the opposite edge. Unless that's where it already is, the copy has "A repeat begins at stitch" filled in.
- The number is for the whole row, so the two halves of a divided piece share the one panel. Where they're widened past each other at the neck, a repeat that both have room for is worked only by the half that had room first, until its neck edge loses that repeat or it's all bound off. Until then the other works it plain, even if an outer edge has cut it from the first. So there, one half's shaping or make-ups can change the other's repeats. If both find room in the same row, only one gets it.
- The count check counts outward from a panel even if its lines are one stitch wide. It doesn't count from a panel's repeats that have since left the needle, or that half of it, even if it has been widened over them again.

## The code

`site/src/rules` has the rules and their claims, with no vars or views. Start at `row.stet`, which works one ball's stitches, `course.stet`, which puts the halves of a row together, and `guide.stet`. A panel reaches a row only as wider margins, in `margins.stet`. The repeats that a row had before a make-up reach it as margins too, in `told.stet`, and `loss.stet` finds any that a make-up would cost. The folder `proofs` has the lemmas about tallies and unpicking. `site/src/work.stet` has the state, and `site/src/views` has the screens.

The page uses Stet's look, icons, tabs, menus, dialog, toasts, shortcuts, uploads and data table. It leaves out `sortable`, since the order of instructions means nothing; `zoomable`, since the picture is an overview and isn't knitted from; `tooltips`, since abbreviations are spelled out under the row, where a touch screen shows them too; and `panes` and `combobox`, since there's nothing to resize and every list of choices is short.
