# Reviews

Bugs 1 to 4 below are fixed, and the owner has answered every question. Labels for several rows are now refused, a short line stops where the widest line's repeats do, and the rest stands as it was. README.md has today's rules.

## 2027-01-08, at 49f3168

I drove the built page in Chromium. A model of my own followed the words under All rows for some 4,400 random plans, with panels, divisions, make-ups and mirrored copies. No count was wrong, and no repeat shifted or left its panel. I also tried odd pattern text and numbers, two tabs, a killed browser, full and damaged storage, good and bad files, Undo, knitting and unpicking all 89 rows of the sleeve, and a divided 500 x 600 piece, on which each press took under a second. I didn't try "Keep the screen on", and only counted the pages of a printout.

### Bugs

Each begins with New piece. Settings that aren't named are left as they come.

**1. Making up a missed increase can cost a whole repeat for the rest of the piece.** Enter 18 stitches, 40 rows and Diamond lace. Increase 1 at the right edge every 2nd row, 8 times, from row 1. Rows 17 to 39 have three repeats. Go to row 15, count 24, and press "Make it up now" for row 13.

- Right: row 17 is still "k1, [k4, yo, ssk, k2] 3 times, k1". The needle has the same 26 stitches, the repeat fits inside the edge stitch, and nothing was decreased. README.md leaves less than one repeat plain beyond an edge stitch or what a decrease left, and makes an exception after an increase only where there are no edge stitches.
- Seen: row 17 is "k9, [k4, yo, ssk, k2] twice, k1", and row 39 still begins "k9". There's no warning, so this sleeve wouldn't match the other.
- The same happens with no make-up, if she increases 2 every 2nd row, 4 times, from row 1: every lace row from 9 on begins "k9". Casting on the 8 stitches gives all three repeats.

**2. Making up a missed decrease can add a repeat to rows that she has already knitted, and the count check then misleads her.** Enter 16 stitches, 10 rows, 0 edge stitches and Diamond lace. At the right edge, decrease 1 in row 1, and increase 1 in row 3. Row 5 is "k8, [k1, k2tog, yo, k3, yo, ssk] once". Go to row 7, count 17, and press "Make it up now". Then count 18.

- Right: row 5 is "k9, […] once", and the hint says to find 9 stitches at the right edge. README.md says that the extra stitch "makes no room for a repeat".
- Seen: row 5 is "k1, […] twice", with a repeat that she never knitted. The hint says "count outward from those of row 5. You should find 1 at the right edge".
- Random plans showed it with 2 edge stitches too, where a cast-on shared the missed decrease's row.

### For the owner to decide

README.md or the claims allow each of these, and each could hurt a knitter.

- **"And all even rows" in a label is ignored.** The three lines `Row 1: k2, yo, k2tog`, `Row 2 and all even rows: purl` and `Row 3: yo, k2tog, k2` are taken as a three-row repeat. So row 4 has lace on the wrong side, and row 5 is purled on the right. It's refused only if a label names a side, and `(R.S.)` doesn't count as one. Should such a label be refused?
- **Trying two ready-made patterns loses the one that she typed.** Undo goes back only to the first ready-made one, and Ctrl+Z doesn't help.
- **A cable can miss a crossing where an edge has two kinds of shaping.** With 30 stitches, one Rope cable from stitch 6, and both a bind-off of 4 and an increase at the right edge in row 3, that row has no C4F. The cable is back in row 4.
- **A mirrored copy can have a snag that its original doesn't,** since its bind-offs wait for other rows. With 12 stitches, decrease 1 at the right edge and bind off 11 at the left, both in row 3. The original ends in row 4, and the copy stops before row 3, and says why.
- **Halves that cross at the neck don't match if there's a panel.** With 26 stitches, one centered 8-stitch repeat, a division in row 2 that binds off nothing, and 8 cast on at each neck edge in row 3, the left half has the repeat and the right half stays plain.
- **Two ways of losing pieces, which the owner has already accepted, are still there.** Opening another piece ends the Undo of a deletion. Damaged storage hides every piece, and the warning goes at the next press.

## 2027-01-08, second review, at 35acdcb

I looked where the review above didn't, in Chromium, and found two more bugs in make-ups. They're numbered on from its two. I found them by comparing the rows before and after some 8,000 single make-ups, on plans with 1 to 3 edge stitches, and then followed each by pressing the page's own buttons.

These held:

- Random presses on the Knit screen, in 483 plans. The steps, the needle, the picture's stitch count, the tallies and the count check always agreed.
- Sample pages of two printouts, one in dark mode and one of a divided piece, and the three screens at a phone's width.
- "Keep the screen on", when it's granted, slow, missing, or on plain HTTP. I didn't see a real screen stay lit.
- Held keys, keys in the menu, double clicks, typing in the middle of a pattern, and leaving a number half entered.
- Blocked storage, and an edit in another tab while a count check is open.
- A 450 x 600 piece with a 100 x 200 repeat and 12 instructions. Each press that I timed took under a second.

### Bugs

**3. Making up a missed decrease in a row that has its own decrease can end a cable for the rest of the piece.** Press New piece, and enter 30 stitches and Rope cable, with 1 repeat across, beginning at stitch 6. Decrease 1 at the right edge every 2nd row, 3 times, from row 1. The cable runs to row 40. Go to row 5, count 29, and press "Make it up now" for row 3.

- Right: row 9 is still "p2, [p2, C4F, p2] once, p17", or else she's warned first. The needle has the same 27 stitches, so the cable fits as it did. README.md says that "A make-up only puts shaping off", and making it up one row later does keep the cable.
- Seen: row 5 is "p1, ssp twice, p24", and rows 6 to 40 are all plain. The page says only that it makes up the decrease, and "Carry on".
- The rule that a decrease's stitch stays plain permits this, but she didn't ask for two in one row. It happens with no panel too, and with 3 edge stitches. Unlike bug 1, there's no increase.

**4. Making up a missed increase can take a repeat out of rows that she has already knitted, and the count check then misleads her.** Open "Example: cabled sleeve". Rows 48 to 50 have six repeats. Suppose that she missed row 47's increase at the right edge, and knitted all six in their columns, with no stitch to spare at that edge. Go to row 51, count 49, and press "Make it up now" for row 47's right edge. Then count 48.

- Right: the hint says to find 0 stitches at the right edge, or gives no number. The page told her to knit six repeats, and six and one edge stitch are all 49 stitches.
- Seen: rows 48 to 50 now have five repeats, and the hint says "count outward from those of row 50. You should find 8 at the right edge". Row 51 becomes "pfb, p7, [p2, C4F, p2] 5 times, p1", so the sixth cable misses its crossing, with no warning. It's back in row 52.
- This is bug 2's opposite, and needs only one instruction and the usual settings. About 1 in 30 of all the make-ups that I tried took a repeat out of a finished row. Rarely, a missed decrease did so too, where a cast-on shared its row.

### For the owner to decide

- **A short line such as `purl` overrides the plain stitches beside the repeats.** With 24 stitches, Diamond lace and plain stitches in reverse stockinette, row 1 is "p4, […] twice, p4" and row 2 is "k1, p22, k1". So three stitches at each side are purled in every row, and come out as garter stitch. README.md allows it, since a short line "is fitted by its own width". Should it stop where the widest line's repeats do?
- **Removing two instructions in a row loses the first.** Neither asks, and Undo offers only the second. The next instruction's Remove button moves under the pointer, so a second press there removes it. A true double click is safe.
- **A number that's out of range doesn't give its limit.** With 600 starting stitches, 11 edge stitches or 501 repeats across, the box goes back to its old value, and the notice says only "This isn't valid."
