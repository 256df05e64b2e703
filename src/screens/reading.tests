// The reading under the room. small_window.tests has what's shown of one that doesn't fit.
import /src/app { App }
import /src/helpers { built_in, chambers, solutions }
import ./session { screen_after, screen_of, shows_reading, squeezed, to_the_comma }

test "the reading changes as soon as a blot hatches" {
  expect screen_after("").contains("obeyed    [OPEN (RED DOORS AND GATES)].")
  expect screen_after(to_the_comma).contains("obeyed    [OPEN (RED DOORS), AND (GATES)].")
}

test "nonsense is marked, with its reason" {
  expect screen_after("", room: 1)
    .contains("nonsense  LOWER BRIDGES DISMISS GUARDS  orders run together")
}

test "a command whose condition is false is shown as withheld" {
  expect screen_after("", room: 3).contains("withheld  [DISMISS (GUARDS) NEVER].")
}

test "the reading runs from the top, as the servants read it" {
  rows = [
    "obeyed    [DISMISS (RED GUARDS AND HOUNDS)].",
    "withheld  [OPEN (DOORS) AND LOWER (BRIDGES) IF BELLS RING].",
    "nonsense  SUMMON HOUNDS UNLESS GUARDS WATCH OPEN GATES  orders run together",
  ]
  screen = screen_after(each("", "?"), room: 12, size: each((80, 24), (79, 24), (80, 21)))
  expect squeezed(screen).contains(squeezed(rows.join("")))
  expect screen_after("", room: 12).contains(rows.join("\n"))
}

test "the reading is up to date after every key that finishes a room, and every undo" {
  set_time_limit(120s)
  number = each(0..chambers.size)
  size = each((80, 24), (50, 14))
  var app = App.new(built_in)
  app.enter(number)
  for key in (solutions[number] + "u".repeat(solutions[number].size)).chars {
    screen = screen_of(edit app, "{key}", size)
    expect shows_reading(screen, app.game())
  }

  expect app.game().past.is_empty() and app.game().now.apprentice == chambers[number].room.entrance
}
