// Builds plans of the largest size that keep the servants busy, for the scripts beside this file.

// A row of orders that has the servants look at every guard.
pub const watching = "OPEN__DOORS __UNLESS__GUARDS__WATCH ##".repeat(2)

// The guards are dismissed, so that their posts can be crossed. Then come some rows of an order,
// and a yard, which has as many rows of filler between its top and its bottom as there's space for.
pub fn crowded_plan(
  order: Str,
  order_rows: Size,
  top: [Text],
  filler: Str,
  bottom: [Text],
) -> Text {
  var rows: List<Text> = ["DISMISS __GUARDS"]
  rows.grow_by(order_rows, order)
  rows.extend(top)
  rows.grow_to(28 - bottom.size, filler)
  rows.extend(bottom)
  wall = "#".repeat(80)
  inside = rows.map(row => "##{row.pad_end(78, '#')}").join("\n")
  "{wall}\n{inside}\n{wall}\n"
}
