// Helpers for the tests that run the real main on a simulated machine.
import server/scenarios { CommandResult, run_command }
import /src/main

// The machine starts with these files, each a name and its contents.
pub fn with_files(files: [(Str, [u8])], scene: fn()) {
  scenarios.run(main.main, autostart: false, files: files, scene)
}

// The program ends every line with a line break, but a multi-line string has none after its last
// line. A release ends with an empty line, which the tests write out like any other.
pub fn as_printed(lines: Str) -> Text { "{lines}\n" }

// The script succeeds, and prints exactly these lines.
pub fn expect_run(input: Str, lines: Str, files: [(Str, [u8])] = []) {
  with_files(files, () => {
    expect run_command("run", input: input) == CommandResult { stdout: as_printed(lines) }
  })
}

// One entry of a PO file. The texts go in as they are, so they may have its escapes.
pub fn entry(key: Str, source: Str, form: Str = "") -> Text {
  "msgctxt \"{key}\"\nmsgid \"{source}\"\nmsgstr \"{form}\"\n\n"
}
