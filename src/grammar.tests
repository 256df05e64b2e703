import ./helpers { tokens_of }

fn order_of(sentence: Str) -> Order { read_order(tokens_of(sentence)) }

fn conditions_of(sentence: Str) -> List<Condition?> {
  order_of(sentence).map(clause => clause.proviso?.condition)
}

const if_bells_ring: Condition =
  :depends(Question { sense: :affirmed, color: none, activity: :ring })

test "a color reaches as far as a comma" {
  expect order_of("OPEN RED DOORS AND GATES")[0].commands[0].groups
    == [Group { color: :red, nouns: [:doors, :gates] }]
  expect order_of("OPEN RED DOORS, AND GATES")[0].commands[0].groups
    == [Group { color: :red, nouns: [:doors] }, Group { color: none, nouns: [:gates] }]
}

test "a color doesn't reach the next verb's nouns" {
  expect order_of("OPEN RED DOORS AND LOWER BRIDGES")[0].commands[1].groups
    == [Group { color: none, nouns: [:bridges] }]
}

test "a condition reaches as far as a comma between two commands" {
  expect conditions_of("OPEN DOORS AND LOWER BRIDGES IF BELLS RING") == [if_bells_ring]
  expect conditions_of("OPEN DOORS, AND LOWER BRIDGES IF BELLS RING") == [none, if_bells_ring]
  expect conditions_of("IF BELLS RING OPEN DOORS, AND LOWER BRIDGES") == [if_bells_ring, none]
  expect conditions_of("OPEN RED DOORS, AND GATES IF BELLS RING") == [if_bells_ring]
}

test "a comma may stand between a condition and its commands" {
  expect conditions_of(each("IF BELLS RING, OPEN DOORS", "OPEN DOORS, IF BELLS RING"))
    == [if_bells_ring]
}

test "NEVER and UNLESS are conditions too" {
  expect conditions_of(each("NEVER OPEN DOORS", "OPEN DOORS NEVER")) == [Condition.at_no_time]
  expect conditions_of("OPEN DOORS UNLESS RED GUARDS WATCH")
    == [Condition.depends(Question { sense: :denied, color: :red, activity: :watch })]
}

test "nonsense comes with its reason" {
  expect order_of(each("AND GATES", "DOORS", "BELLS RING OPEN DOORS")) fails :no_verb
  expect order_of(
    each("", "OPEN", "OPEN RED", "OPEN DOORS AND", "NEVER", "OPEN DOORS IF BELLS")
  ) fails :unfinished
  expect order_of(
    each("OPEN, DOORS", "OPEN RED, DOORS", "OPEN DOORS AND, GATES")
  ) fails :stray_comma
  expect order_of("OPEN DOORS, LOWER BRIDGES") fails :stray_comma
  expect order_of("OPEN DOORS IF BELLS RING AND LOWER BRIDGES") fails :missing_comma
  expect order_of(each("OPEN DOORS LOWER BRIDGES", "OPEN DOORS NEVER LOWER BRIDGES")) fails :run_on
  expect order_of(each("OPEN SHUT", "OPEN DOORS IF BELLS WATCH")) fails :out_of_place
}
