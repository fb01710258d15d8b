import archcheck { Baseline, Entry, InvalidLine }

fn baseline_of(pairs: [(Text, Text)]) -> Baseline {
  Baseline(pairs.map(((function, target)) => Entry { function, target }))
}

test "an empty baseline's text is empty" {
  expect "{Baseline()}" == "" and Baseline.parse("") == Baseline()
}

test "odd names are written in order, and read back" {
  baseline = baseline_of([
    ("ui.operator->", "db.é"),
    ("ui.a -> b", "db.x\ny"),
    ("#x", ""),
    ("ui.*", "db.query"),
  ])

  text = [
    `"#x" -> ""`,
    "ui.* -> db.query",
    `"ui.a -> b" -> "db.x\ny"`,
    "ui.operator-> -> db.é",
    "",
  ].join("\n")
  expect "{baseline}" == text
  expect Baseline.parse(text) == baseline and baseline.entries().size == 4
}

test "lines are in order of the names, and not of how they're written" {
  baseline =
    baseline_of([("a!", "a"), ("é", "a"), ("a", "z z"), ("a", "b"), ("a", "b"), ("Z", "a")])
  expect "{baseline}" == "Z -> a\na -> b\na -> \"z z\"\na! -> a\né -> a\n"
}

fn line_to(target: Text) -> Text { "{Baseline([Entry { function: "f", target }])}" }

test line_to {
  "#"        => "f -> \"#\"\n"
  "a#"       => "f -> a#\n"
  "a\"b"     => "f -> \"a\\\"b\"\n"
  "a\\b"     => "f -> a\\b\n"
  "a\\ b"    => "f -> \"a\\\\ b\"\n"
  "a\tb\r"   => "f -> \"a\\tb\\r\"\n"
  "\u{0}"    => "f -> \"\\u0000\"\n"
  "\u{7f}"   => "f -> \"\u{7f}\"\n"
  "a\u{a0}b" => "f -> a\u{a0}b\n"
  "->"       => "f -> ->\n"
}

test "reading allows comments, blank lines, repeats, CRLF, spaces and needless quotes" {
  expect Baseline.parse("# old\r\n\r\na -> b\r\n  \"a\"  ->  b") == baseline_of([("a", "b")])
  expect Baseline.parse("z -> \"\\u00e9\\/\"  \r\n \t\n  #a -> b\nb -> a\n")
    == baseline_of([("b", "a"), ("z", "é/")])
}

test "the first bad line refuses the whole text, and every line is counted" {
  expect Baseline.parse("a -> b\n\na ->") fails InvalidLine { line_number: 3 }
  expect Baseline.parse("# old\r\na\r\nb\r\n") fails InvalidLine { line_number: 2 }
  expect "{InvalidLine { line_number: 3 }}" == "line 3 of the baseline isn't FUNCTION -> TARGET"
}

test "any other line is refused" {
  line = each(
    "a->b",
    "a -> b -> c",
    `"a -> b`,
    "a",
    "-> b",
    "a b",
    "a ->b",
    "a-> b",
    "a => b",
    "a b -> c",
    `"a"-> b`,
    `a ->"b"`,
    `"a"b -> c`,
    `a"b -> c`,
    `a -> "b`,
    `a -> "b" "c"`,
    `a -> "b\"`,
    `a -> "`,
    "a -> #b",
    "a -> b # why",
    "a\t-> b",
    "\ta -> b",
    "a -> \"b\"\t",
    "a -> b\r",
    "a -> b\rc -> d",
    "a -> \u{7f}",
    "a -> \"\t\"",
    `"\x" -> b`,
    `"\ud83d" -> b`,
    "\u{feff}# old",
  )

  expect Baseline.parse(line) fails InvalidLine { line_number: 1 }
}

test "a baseline reads back unchanged" (entries: List<Entry>) {
  expect Baseline.parse("{Baseline(entries)}") == Baseline(entries)
}

test "so does every short name that's made of awkward pieces" {
  pieces: List<Text> = [
    "",
    "a",
    "é",
    " ",
    "->",
    "#",
    "\"",
    "\\",
    "\n",
    "\r",
    "\u{7f}",
    "\u{feff}",
    "\u{2028}",
    "ud83d",
  ]
  for name in pieces.flat_map(a => pieces.flat_map(b => pieces.map(c => "{a}{b}{c}"))) {
    baseline = Baseline([Entry { function: name, target: name }])
    expect Baseline.parse("{baseline}") == baseline
  }
}

test "any text is either read or refused at one of its lines" (text: Text) {
  baseline = Baseline.parse(text) catch e {
    expect 1 <= e.line_number <= text.count("\n") + 1
    return
  }

  expect Baseline.parse("{baseline}") == baseline
}
