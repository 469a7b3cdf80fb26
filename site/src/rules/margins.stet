// How many stitches at each edge are kept out of the repeats.
import ./needle { Edge }
import ./row { Row }
import ./shaping { Change, total }
import ./taper { Taper }

// Decreases are made inside a `border` of plain stitches, as far as there's room for one. Increases
// are made in the border itself, so that they don't break a repeat. `right` and `left` hold even in
// a row that has no shaping.
pub data Margins { border: Size, right: Int, left: Int }

pub fn Margins.at(self, edge: Edge) -> Int {
  if edge == :right { @right } else { @left }
}

// The margins for the row after `rows`. `owed` has the changes that were missed and aren't yet made
// up.
pub fn Margins.after(rows: [Row], owed: [Change], border: Size) -> Margins {
  claim result.border == border and result.right >= border and result.left >= border

  Margins {
    border,
    right: margin(rows, owed, :right, border),
    left: margin(rows, owed, :left, border),
  }
}

fn margin(rows: [Row], owed: [Change], edge: Edge, border: Size) -> Int {
  usual = usual_margin(rows, edge, border)
  extra = total(owed, edge, :decrease)

  // She knitted these rows as if the decrease had been made, so its stitch makes no room for a
  // repeat.
  if extra == 0 { usual } else { max(usual, border + 1) + extra }
}

// The stitch that a decrease leaves stays plain. Otherwise the repeat that it broke into could fit
// again in the next row, and the fabric would have a plain bar across it, one row high.
fn usual_margin(rows: [Row], edge: Edge, border: Size) -> Int {
  shaped = rows.last_where(row => row.changes.any(change => change.edge == edge)) else return border
  taper = Taper.at(edge, shaped.changes)
  max(border, taper.more) + taper.fewer
}
