import ./script { parse }

// What these lines print, after "save" has been translated and approved on dev's node.
fn printed_by(lines: [Text]) -> List<Text> {
  start: List<Text> = [
    "nodes dev ann",
    "language de one other",
    "language ja other",
    "dev: add save Save",
    "dev: translate save de Speichern",
    "dev: approve save de Speichern",
  ]
  parsed = parse((start + lines).join("\n"))
  var net = Network(parsed.nodes, 1), offers = Offers(), printed = List<Text>()
  for line in parsed.lines {
    text = run_line(edit net, edit offers, parsed, line)
    if not text.is_empty() { printed.push(text.trim()) }
  }

  printed
}

const unlisted = "no release has listed a draft with that number for the current source"

test "an adopted draft ships only once it's approved again" {
  printed = printed_by([
    "dev: reword save Save…",
    "dev: release",
    "dev: approve save de Speichern",
    "dev: adopt save de 1",
    "dev: release",
    "dev: approve save de Speichern",
    "dev: release",
  ])
  expect printed[1]
    == "line 9: dev refused: it has no translation of the current source with that exact wording"
  expect printed[2].contains("catalog de: 0 of 1 string\nawaiting review de:\n")
  expect printed[3].contains("catalog de: 1 of 1 string\n  save = \"Speichern\"\n")
}

test "a draft that no longer fits can't be adopted as it is" {
  expect printed_by([`dev: reword save "Save {n}"`, "dev: release", "dev: adopt save de 1"])[1]
    == "line 9: dev refused: the translation doesn't fit the source, since its placeholders don't match"
}

test "only a draft that was printed for this source and language can be adopted" {
  wanted = each("de 0", "de 2", "de {Size.largest()}", "ja 1")
  expect printed_by(["dev: reword save Save…", "dev: release", "dev: adopt save {wanted}"])[1]
    == "line 9: dev refused: {unlisted}"
  expect printed_by(["dev: reword save Save…", "dev: adopt save de 1"])
    == ["line 8: dev refused: {unlisted}"]
  expect printed_by([
    "dev: reword save Save…",
    "dev: release",
    "dev: reword save Save!",
    "dev: adopt save de 1",
  ])[1] == "line 10: dev refused: {unlisted}"
}

test "adopting needs a node that's up and has the string" {
  expect printed_by(["ann: adopt save de 1", "ann: crash", "ann: adopt save de 1"])
    == ["line 7: ann refused: it has no string with that key", "line 9: ann is down"]
}

test "other outer line breaks spoil a source, a draft and its adoption" {
  reason = "its outer line breaks don't match"
  printed = printed_by([
    `dev: add files $'File\n' Files`,
    `dev: reword save $'Save\n'`,
    "dev: release",
    "dev: adopt save de 1",
  ])
  expect printed[0] == "line 7: dev refused: the source can't be used, since {reason}"
  expect printed[1].contains("match with \"Save\"; {reason})")
  expect printed[2]
    == "line 10: dev refused: the translation doesn't fit the source, since {reason}"
}
