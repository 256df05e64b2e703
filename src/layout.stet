// How the floor page shares out the rows of its window. This module draws nothing.
import extra/tui { Run }

pub const page_width = 80

// A window with fewer rows than this has no story and no legend.
const min_height_for_legend = 23

// A window with fewer rows than this is short, and keeps just one row for the room.
const min_tall_height = 20
const room_rows_when_tall = 7

// What the page would show in a window with space for everything.
pub data Contents {
  story: Str,
  room_height: Size,
  notice: Str,
  reading_height: Size,
  is_asking_to_quit: Bool,
}

// What there's space for. The story and the notice are cut to fit, and are none if they have no
// row. The room is drawn in the rows that the rest leave.
pub data Layout {
  story: Text?,
  has_legend: Bool,
  notice: Text?,
  reading_rows: Size,
  has_keys: Bool,
}

// The parts get their rows in order of importance, so the last is the first to give way.
pub fn lay_out(contents: Contents, width: Size, height: Size) -> Layout {
  is_tall = height >= min_tall_height
  is_notice_long = tui.display_width(contents.notice) > page_width
  var free = FreeRows { count: height }

  // The title, and the room's share. The question before quitting is drawn over the keys, so they
  // keep their row for it even in a short window.
  _ = free.allot(1)
  room_rows = free.allot(if is_tall { min(contents.room_height, room_rows_when_tall) } else { 1 })
  keeps_keys = (is_tall or contents.is_asking_to_quit) and free.allot_one()

  // The notice, or the first row of a long one. Then the reading, and a short window's keys.
  notice_wants = if is_notice_long { 1 } else { height_of(contents.notice, width) }
  notice_rows = free.allot(notice_wants)
  reading_rows = free.allot(contents.reading_height)
  has_keys = keeps_keys or free.allot_one()

  // The rest of the room, and then the rest of a long notice.
  _ = free.allot(contents.room_height - room_rows)
  is_notice_whole = not is_notice_long and notice_rows == notice_wants
  notice: Text? = if is_notice_whole {
    contents.notice
  } else {
    excerpt(contents.notice, width, notice_rows + free.count)
  }

  if is_notice_long and notice is some(text) { _ = free.allot(height_of(text, width) - 1) }

  // The legend, and last the story.
  has_legend = width >= page_width and height >= min_height_for_legend and free.allot_one()
  story = if has_legend { excerpt(contents.story, width, free.count) } else { none }
  Layout { story, has_legend, notice, reading_rows, has_keys }
}

type FreeRows { count: Size }

// Hands out the rows that are wanted, or as many as are left, and returns how many that is.
fn FreeRows.allot(edit self, wanted: Size) -> Size {
  given = min(wanted, @count)
  @count -= given
  given
}

fn FreeRows.allot_one(edit self) -> Bool { @allot(1) == 1 }

// An empty notice keeps its row, so that the reading doesn't jump.
fn height_of(notice: Str, width: Size) -> Size {
  max(tui.wrap([Run { text: notice }], width).size, 1)
}

// Returns as much of a paragraph as some rows can hold, with an ellipsis if that isn't all.
fn excerpt(paragraph: Str, width: Size, max_rows: Size) -> Text? {
  if max_rows == 0 { return none }

  // The paragraph may be huge, so it's cut roughly before it's wrapped.
  start = tui.truncate(paragraph, (width + 1) * max_rows)
  rows = tui.wrap([Run { text: start }], width).map(runs => runs.map(run => run.text).join(""))
  if rows.size <= max_rows { return start }
  rest = rows[max_rows - 1..].join("")
  (rows[..max_rows - 1] + [tui.truncate(rest, width)]).join("\n")
}
