test "each placeholder is found, with its position" {
  expect placeholders_in("Delete %s (%d)") == ["1$s", "2$d"]
  expect placeholders_in("„%2$'-08.3Lf”%1$s%1$s") == ["2$'-08.3Lf", "1$s", "1$s"]
  expect placeholders_in("%%d is %%%d%%") == ["1$d"]
  expect placeholders_in("%99999999999999999999$s") == ["99999999999999999999$s"]
  expect placeholders_in("100%ig") == ["1$i"]
  expect placeholders_in(each("", "Open", "100%%", "%%s")) == []
}

test "any other percent sign, or a mix of numbered and unnumbered, leaves a text with none" {
  other =
    each("%", "50% off", "%B", "%n", "%(name)s", "%1", "%*d", "%.f", "%0$s", "%01$s", "%ñd", "%5%")
  expect placeholders_in(each("%s {other}", "%1$s {other}", "{other} %s", "%s %2$d", "%1$s %d"))
    == []
}

test are_same {
  "%s (%d)", "(%2$d) %1$s"    => true
  "%s (%d)", "(%d) %s"        => false
  "%s (%d)", "(%1$d) %2$s"    => false
  "%s (%d)", "%1$s %2$d %1$s" => false
  "%1$s %1$s", "%s %s"        => false
  "%d", "%i"                  => false
  "%-+5d", "%+-5d"            => false
  "%d%%", "%d Prozent"        => true
  "%d%%", "%d %"              => false
  "50% off", "50 % Rabatt"    => true
  "50% off", "%d Prozent"     => false
  "%d %B %Y", "%e. %B %Y"     => true
}

test "positions go on past 9" {
  expect are_same("%d".repeat(12), List.filled_by(12, i => "%{12 - i}$d").join(" "))
}

// Every text of at most `size` pieces.
fn runs(pieces: [Text], size: Int) -> List<Text> {
  if size == 0 { return [""] }
  [""] + runs(pieces, size - 1).flat_map(run => pieces.map(piece => run + piece))
}

// The claims' own definition never runs. These two try it, through `placeholders_in`, against the
// grammar.
test "a short placeholder is read exactly if it can be built from the parts in order" {
  numbers = runs(["0", "1"], 6)
  parts: List<List<Text>> = [
    [""] + numbers.map(number => "1{number}$"),
    runs(["-", "0"], 6),
    numbers,
    [""] + numbers[1..].map(number => ".{number}"),
    ["", "h", "hh", "l", "ll"],
  ]
  var built = Set<Text>.of([""])
  for choices in parts {
    built = Set.of(built.keys().flat_map(start => {
      choices.filter(part => start.size + part.size <= 6).map(part => start + part)
    }))
  }

  for middle in runs(["0", "1", "$", "-", ".", "h", "l"], 6) {
    placeholder = if middle.has('$') { "{middle}d" } else { "1${middle}d" }
    expect placeholders_in("%{middle}d") == if built.has(middle) { [placeholder] } else { [] }
  }
}

// The ASCII characters that make one whole placeholder, between `start` and `end`.
fn accepted(start: Str, end: Str) -> Text {
  List
    .filled_by(128, code => "{Char(u8(code))}")
    .filter(c => placeholders_in("%{start}{c}{end}") is [found] and found.ends_with("{c}{end}"))
    .join("")
}

test "each part has only its own characters" {
  expect accepted("", "$d") == "123456789"
  expect accepted("1", "$d") == "0123456789"
  expect accepted("", "-d") == "#'+-0"
  expect accepted("-1", ".1d") == "0123456789"
  expect accepted(".", "d") == "0123456789"
  expect accepted(".1", "d") == "0123456789Lhjltz"
  expect accepted("", "") == "EFGXcdefgiopsux"
}
