import ./script { parse }

// What these lines print, after "save" has been translated and approved on dev's node.
fn printed_by(lines: [Text]) -> List<Text> {
  start: List<Text> = [
    "nodes dev ann",
    "language de one other",
    "language ja other",
    "dev: add save Save",
    "dev: translate save de Speichern",
    "dev: approve save de Speichern",
  ]
  parsed = parse((start + lines).join("\n"))
  var net = Network(parsed.nodes, 1), offers = Offers(), printed = List<Text>()
  for line in parsed.lines {
    text = run_line(edit net, edit offers, parsed, line)
    if not text.is_empty() { printed.push(text.trim()) }
  }

  printed
}

const unlisted = "no release has listed a draft with that number for the current source"

test "an adopted draft ships only once it's approved again" {
  printed = printed_by([
    "dev: reword save Save…",
    "dev: release",
    "dev: approve save de Speichern",
    "dev: adopt save de 1",
    "dev: release",
    "dev: approve save de Speichern",
    "dev: release",
  ])
  expect printed[1]
    == "line 9: dev refused: it has no translation of the current source with that exact wording"
  expect printed[2].contains("catalog de: 0 of 1 string\nawaiting review de:\n")
  expect printed[3].contains("catalog de: 1 of 1 string\n  save = \"Speichern\"\n")
}

test "a draft that no longer fits can't be adopted as it is" {
  expect printed_by([`dev: reword save "Save {n}"`, "dev: release", "dev: adopt save de 1"])[1]
    == "line 9: dev refused: the translation doesn't fit the source, since its placeholders don't match"
}

test "only a draft that was printed for this source and language can be adopted" {
  wanted = each("de 0", "de 2", "de {Size.largest()}", "ja 1")
  expect printed_by(["dev: reword save Save…", "dev: release", "dev: adopt save {wanted}"])[1]
    == "line 9: dev refused: {unlisted}"
  expect printed_by(["dev: reword save Save…", "dev: adopt save de 1"])
    == ["line 8: dev refused: {unlisted}"]
  expect printed_by([
    "dev: reword save Save…",
    "dev: release",
    "dev: reword save Save!",
    "dev: adopt save de 1",
  ])[1] == "line 10: dev refused: {unlisted}"
}

test "adopting needs a node that's up and has the string" {
  expect printed_by(["ann: adopt save de 1", "ann: crash", "ann: adopt save de 1"])
    == ["line 7: ann refused: it has no string with that key", "line 9: ann is down"]
}

test "other outer line breaks spoil a source, a draft and its adoption" {
  reason = "its outer line breaks don't match"
  printed = printed_by([
    `dev: add files $'File\n' Files`,
    `dev: reword save $'Save\n'`,
    "dev: release",
    "dev: adopt save de 1",
  ])
  expect printed[0] == "line 7: dev refused: the source can't be used, since {reason}"
  expect printed[1].contains("match with \"Save\"; {reason})")
  expect printed[2]
    == "line 10: dev refused: the translation doesn't fit the source, since {reason}"
}

test "a wording that doesn't fit the current source isn't kept, and stays stale" {
  text = each(`"Save {n}"`, `"Save %s"`, `$'Save\n'`, "Save Saves")
  printed = printed_by(["dev: reword save {text}", "dev: keep save 1", "dev: release"])
  expect printed[0] == "line 8: nothing to keep"
  expect printed[1].contains("catalog de: 0 of 1 string\nstale de:\n")
}

// Two languages ship the first version, and dev has reworded it. The next line is line 10.
fn printed_after_rewording(lines: [Text]) -> List<Text> {
  start: List<Text> = [
    "dev: translate save ja 保存",
    "dev: approve save ja 保存",
    "dev: reword save Save…",
  ]
  printed_by(start + lines)
}

test "a language whose wording doesn't fit holds up no other" {
  expect printed_after_rewording(["dev: reword save Save Saves", "dev: keep save 1"])
    == ["line 11: kept in ja"]
}

test "keep leaves a language alone if a translation of the current source is approved" {
  printed = printed_after_rewording([
    "dev: translate save de Sichern…",
    "dev: approve save de Sichern…",
    "dev: keep save 1",
    "dev: release",
  ])
  expect printed[0] == "line 12: kept in ja"
  expect printed[1].contains("  save = \"Sichern…\"\ncatalog ja: 1 of 1 string\n")
}

test "a later keep that was made apart only competes, until someone approves its wording" {
  printed = printed_after_rewording([
    "dev: sync ann",
    "ann: translate save de Sichern…",
    "ann: approve save de Sichern…",
    "dev: rename save save",  // These put dev's clock ahead of ann's.
    "dev: rename save save",
    "dev: keep save 1",
    "dev: sync ann",
    "{each("dev", "ann")}: release",
    "ann: approve save de Speichern",
    "ann: release",
  ])
  expect printed[0] == "line 15: kept in de, ja"
  expect printed[1].lines()[2..7] == [
    `  save = "Sichern…"`,
    `competing de:`,
    `  save v2 "Save…"`,
    `    "Speichern" by dev: approved earlier`,
    `    "Sichern…" by ann: ships`,
  ]
  expect printed[2].contains("  save = \"Speichern\"\ncatalog ja")
}

test "an unreviewed translation of the current source stays listed beside the kept wording" {
  printed =
    printed_after_rewording(["dev: translate save de Sichern…", "dev: keep save 1", "dev: release"])
  expect printed[0] == "line 11: kept in de, ja"
  expect printed[1].lines()[2..7] == [
    `  save = "Speichern"`,
    `competing de:`,
    `  save v2 "Save…"`,
    `    "Speichern" by dev: ships`,
    `    "Sichern…" by dev: not approved`,
  ]
}

test "a keep from the wrong version is put right by another" {
  printed = printed_after_rewording([
    "dev: translate save de Sichern…",
    "dev: approve save de Sichern…",
    "dev: reword save Save",
    "dev: keep save 2",
    "dev: keep save 1",
    "dev: release",
  ])
  expect printed[..2] == ["line 13: kept in de", "line 14: kept in de, ja"]
  expect printed[2].contains("  save = \"Speichern\"\ncatalog ja")
}

test "keep takes the version that lost to the current one, though they share a number" {
  printed = printed_by([
    "dev: sync ann",
    "ann: reword save Save!",
    "ann: keep save 1",
    "dev: reword save Save…",
    "dev: sync ann",
    "dev: keep save 2",
    "dev: keep save {each(0, 3, Size.largest())}",
  ])
  expect printed == [
    "line 9: kept in de",
    "line 12: kept in de",
    "line 13: dev refused: it has no single other version with that number",
  ]
}

test "a language that was written whole as the power failed isn't kept twice" {
  expect printed_after_rewording([
    "dev: tear 100", "dev: keep save 1", "dev: restart", "dev: keep save 1",
  ])
    == [
      "line 11: dev lost power while writing, and didn't confirm the write",
      "line 13: kept in ja",
    ]
}

test "however often the power fails, repeating a keep finishes the job" (seed: Int) {
  codes = List.filled_by(8, i => "l{i}")
  var lines: List<Text> = ["nodes dev", "dev: add save Save"]
  for code in codes {
    lines.append([
      "language {code} other",
      "dev: translate save {code} {code}",
      "dev: approve save {code} {code}",
    ])
  }

  lines.append(["dev: reword save Save…", "network crashes 40"])
  for _ in 0..100 { lines.append(["dev: keep save 1", "dev: restart"]) }
  parsed = parse((lines + ["dev: release"]).join("\n"))
  var net = Network(parsed.nodes, seed), offers = Offers(), last = ""
  for line in parsed.lines { last = run_line(edit net, edit offers, parsed, line) }
  expect last.trim().lines()[1..].join("\n")
    == codes.map(code => "catalog {code}: 1 of 1 string\n  save = \"{code}\"").join("\n")
  expect net.node(0).replica.made_by("dev").count(fact => fact.change is :keep(_)) == codes.size
}
