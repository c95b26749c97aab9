// Helpers for the tests that run scripts. Most run the real main, on a simulated machine.
import server/scenarios { CommandResult, run_command }
import /src/driver { run_line }
import /src/main
import /src/network { Network }
import /src/offers { Offers }
import /src/script { parse }

// The machine starts with these files, each a name and its contents.
pub fn with_files(files: [(Str, [u8])], scene: fn()) {
  scenarios.run(main.main, autostart: false, files: files, scene)
}

// The program ends every line with a line break, but a multi-line string has none after its last
// line. A release ends with an empty line, which the tests write out like any other.
pub fn as_printed(lines: Str) -> Text { "{lines}\n" }

// The script succeeds, and prints exactly these lines.
pub fn expect_run(input: Str, lines: Str, files: [(Str, [u8])] = []) {
  with_files(files, () => {
    expect run_command("run", input: input) == CommandResult { stdout: as_printed(lines) }
  })
}

// One entry of a PO file. The texts go in as they are, so they may have its escapes.
pub fn entry(key: Str, source: Str, form: Str = "") -> Text {
  "msgctxt \"{key}\"\nmsgid \"{source}\"\nmsgstr \"{form}\"\n\n"
}

// What these lines print, after "save" has been translated and approved on dev's node. This calls
// the driver and not main, so that each line that prints something gets an item of its own.
pub fn printed_by(lines: [Text]) -> List<Text> {
  start: List<Text> = [
    "nodes dev ann",
    "language de one other",
    "language ja other",
    "dev: add save Save",
    "dev: translate save de Speichern",
    "dev: approve save de Speichern",
  ]
  parsed = parse((start + lines).join("\n"))
  var net = Network(parsed.nodes, 1), offers = Offers(), printed = List<Text>()
  for line in parsed.lines {
    text = run_line(edit net, edit offers, parsed, line)
    if not text.is_empty() { printed.push(text.trim()) }
  }

  printed
}
