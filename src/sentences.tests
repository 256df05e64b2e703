import ./helpers { read_line }
import ./words { written }

fn verdicts(line: Str) -> List<Text> {
  read_line(line).map(sentence => match sentence.reading {
    :order(_) => written(sentence.tokens)
    :nonsense(flaw) => "{flaw.name}: {written(sentence.tokens)}"
  })
}

test "a period decides which command a condition belongs to" {
  expect verdicts("OPEN DOORS NEVER LOWER BRIDGES") == ["run_on: OPEN DOORS NEVER LOWER BRIDGES"]
  expect verdicts("OPEN DOORS. NEVER LOWER BRIDGES") == ["OPEN DOORS", "NEVER LOWER BRIDGES"]
  expect verdicts("OPEN DOORS NEVER. LOWER BRIDGES") == ["OPEN DOORS NEVER", "LOWER BRIDGES"]
}

test "nonsense doesn't spoil the sentences beside it" {
  expect verdicts("OPEN DOORS. NEVER. LOWER BRIDGES")
    == ["OPEN DOORS", "unfinished: NEVER", "LOWER BRIDGES"]
  expect verdicts("SHUT DOORS. AND GATES") == ["SHUT DOORS", "no_verb: AND GATES"]
}

test "a comma stays in its sentence" {
  expect verdicts("OPEN RED DOORS, AND GATES") == ["OPEN RED DOORS, AND GATES"]
}

test "a period leaves no empty sentence behind it" {
  expect verdicts("OPEN DOORS.") == ["OPEN DOORS"]
  expect verdicts("OPEN. DOORS.") == ["unfinished: OPEN", "no_verb: DOORS"]
  expect verdicts("").is_empty()
}
