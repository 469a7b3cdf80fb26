# Reviews

## 2027-01-08, at 49f3168

I drove the built page in Chromium. A model of my own followed the words under All rows for some 4,400 random plans, with panels, divisions, make-ups and mirrored copies. No count was wrong, and no repeat shifted or left its panel. I also tried odd pattern text and numbers, two tabs, a killed browser, full and damaged storage, good and bad files, Undo, knitting and unpicking all 89 rows of the sleeve, and a divided 500 x 600 piece, on which each press took under a second. I didn't try "Keep the screen on", and only counted the pages of a printout.

### Bugs

Each begins with New piece. Settings that aren't named are left as they come.

**1. Making up a missed increase can cost a whole repeat for the rest of the piece.** Enter 18 stitches, 40 rows and Diamond lace. Increase 1 at the right edge every 2nd row, 8 times, from row 1. Rows 17 to 39 have three repeats. Go to row 15, count 24, and press "Make it up now" for row 13.

- Right: row 17 is still "k1, [k4, yo, ssk, k2] 3 times, k1". The needle has the same 26 stitches, the repeat fits inside the edge stitch, and nothing was decreased. README.md leaves less than one repeat plain beyond an edge stitch or what a decrease left, and makes an exception after an increase only where there are no edge stitches.
- Seen: row 17 is "k9, [k4, yo, ssk, k2] twice, k1", and row 39 still begins "k9". There's no warning, so this sleeve wouldn't match the other.
- The same happens with no make-up, if she increases 2 every 2nd row, 4 times, from row 1: every lace row from 9 on begins "k9". Casting on the 8 stitches gives all three repeats.

**2. Making up a missed decrease can add a repeat to rows that she has already knitted, and the count check then misleads her.** Enter 16 stitches, 10 rows, 0 edge stitches and Diamond lace. At the right edge, decrease 1 in row 1, and increase 1 in row 3. Row 5 is "k8, [k1, k2tog, yo, k3, yo, ssk] once". Go to row 7, count 17, and press "Make it up now". Then count 18.

- Right: row 5 is "k9, […] once", and the hint says to find 9 stitches at the right edge. README.md says that the extra stitch "makes no room for a repeat".
- Seen: row 5 is "k1, […] twice", with a repeat that she never knitted. The hint says "count outward from those of row 5. You should find 1 at the right edge".
- Random plans showed it with 2 edge stitches too, where a cast-on shared the missed decrease's row.

### For the owner to decide

README.md or the claims allow each of these, and each could hurt a knitter.

- **"And all even rows" in a label is ignored.** The three lines `Row 1: k2, yo, k2tog`, `Row 2 and all even rows: purl` and `Row 3: yo, k2tog, k2` are taken as a three-row repeat. So row 4 has lace on the wrong side, and row 5 is purled on the right. It's refused only if a label names a side, and `(R.S.)` doesn't count as one. Should such a label be refused?
- **Trying two ready-made patterns loses the one that she typed.** Undo goes back only to the first ready-made one, and Ctrl+Z doesn't help.
- **A cable can miss a crossing where an edge has two kinds of shaping.** With 30 stitches, one Rope cable from stitch 6, and both a bind-off of 4 and an increase at the right edge in row 3, that row has no C4F. The cable is back in row 4.
- **A mirrored copy can have a snag that its original doesn't,** since its bind-offs wait for other rows. With 12 stitches, decrease 1 at the right edge and bind off 11 at the left, both in row 3. The original ends in row 4, and the copy stops before row 3, and says why.
- **Halves that cross at the neck don't match if there's a panel.** With 26 stitches, one centered 8-stitch repeat, a division in row 2 that binds off nothing, and 8 cast on at each neck edge in row 3, the left half has the repeat and the right half stays plain.
- **Two ways of losing pieces, which the owner has already accepted, are still there.** Opening another piece ends the Undo of a deletion. Damaged storage hides every piece, and the warning goes at the next press.
