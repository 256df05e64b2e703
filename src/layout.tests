// The story and the hint each take two rows.
const contents = Contents {
  story: "s".repeat(160),
  room_height: 10,
  notice: "h".repeat(160),
  reading_height: 12,
  is_asking_to_quit: false,
}

fn rows_of(text: Text?) -> Size { text.map(shown => height_of(shown, 80)) else 0 }

// Returns what the story, the legend, the notice, the reading and the keys each get.
fn shares(height: Size) -> (Size, Bool, Size, Size, Bool) {
  shown = lay_out(contents, 80, height)
  (
    rows_of(shown.story),
    shown.has_legend,
    rows_of(shown.notice),
    shown.reading_rows,
    shown.has_keys,
  )
}

test shares {
  29 => (2, true, 2, 12, true)
  28 => (1, true, 2, 12, true)
  27 => (0, true, 2, 12, true)
  26 => (0, false, 2, 12, true)
  25 => (0, false, 1, 12, true)
  22 => (0, false, 1, 12, true)
  20 => (0, false, 1, 10, true)
  19 => (0, false, 1, 12, true)
  15 => (0, false, 1, 12, false)
  14 => (0, false, 1, 11, false)
  3  => (0, false, 1, 0, false)
  2  => (0, false, 0, 0, false)
}
