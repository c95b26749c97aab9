// What `keep` takes, what it leaves alone, and how it's finished after lost power.
import server/scenarios { CommandResult, run_command }
import /src/driver { run_line }
import /src/network { Network }
import /src/offers { Offers }
import /src/script { parse }
import ./helpers { entry, expect_run, printed_by, with_files }

// Two languages ship the first version, and dev has reworded it. The next line is line 10.
fn printed_after_rewording(lines: [Text]) -> List<Text> {
  start: List<Text> = [
    "dev: translate save ja 保存",
    "dev: approve save ja 保存",
    "dev: reword save Save…",
  ]
  printed_by(start + lines)
}

test "keep ships the approved wordings again, and names their languages in order" with scenarios {
  input = """
    nodes dev
    language pl one few many
    language de one other
    language ja other
    dev: add open "Open..."
    dev: add trash "Delte %d file" "Delte %d files"
    dev: translate open de "Öffnen…"
    dev: approve open de "Öffnen…"
    dev: translate open pl "Otwórz…"
    dev: approve open pl "Otwórz…"
    dev: translate open ja "開く…"
    dev: translate trash pl "Usuń %d plik" "Usuń %d pliki" "Usuń %d plików"
    dev: approve trash pl "Usuń %d plik" "Usuń %d pliki" "Usuń %d plików"
    dev: reword open "Open…"
    dev: reword trash "Delete %d file" "Delete %d files"
    dev: keep open 1
    dev: keep trash 1
    dev: keep open 1
    dev: release
    """
  stdout = """
    line 16: kept in pl, de
    line 17: kept in pl
    line 18: nothing to keep

    == release at dev ==
    catalog pl: 2 of 2 strings
      open = "Otwórz…"
      trash[one] = "Usuń %d plik"
      trash[few] = "Usuń %d pliki"
      trash[many] = "Usuń %d plików"
    catalog de: 1 of 2 strings
      open = "Öffnen…"
    untranslated de:
      trash v2 "Delete %d file" "Delete %d files"
    catalog ja: 0 of 2 strings
    stale ja:
      open v2 "Open…"
        was v1 "Open..." = "開く…"
        draft 1: "開く…" (57% match with "Open..."; not approved)
    untranslated ja:
      trash v2 "Delete %d file" "Delete %d files"

    """
  expect_run(input, stdout)
}

test "a second keep has nothing to keep" with scenarios {
  input = """
    nodes dev
    language de one other
    language pl one few many
    dev: add open "Open..."
    dev: translate open de "Öffnen…"
    dev: approve open de "Öffnen…"
    dev: translate open pl "Otwórz…"
    dev: approve open pl "Otwórz…"
    dev: reword open "Open…"
    dev: keep open 1
    dev: keep open 1
    """
  expect_run(input, "line 10: kept in de, pl\nline 11: nothing to keep")
}

test "keep takes the wording approved last, and that can be kept again" with scenarios {
  input = """
    nodes dev
    language de one other
    dev: add save "Save"
    dev: translate save de "Sichern"
    dev: approve save de "Sichern"
    dev: translate save de "Speichern"
    dev: approve save de "Speichern"
    dev: translate save de "Ablegen"
    dev: reword save "Save as"
    dev: translate save de "Speichern unter"
    dev: approve save de "Speichern unter"
    dev: reword save "Save"
    dev: release
    dev: keep save 1
    dev: release
    dev: rename save file.save
    dev: reword file.save "Save."
    dev: keep file.save 3
    dev: release
    """
  stdout = """

    == release at dev ==
    catalog de: 0 of 1 string
    stale de:
      save v3 "Save"
        was v2 "Save as" = "Speichern unter"
        draft 1: "Speichern" (100% match with "Save")
        draft 2: "Ablegen" (100% match with "Save"; not approved)
        draft 3: "Speichern unter" (76% match with "Save as")

    line 14: kept in de

    == release at dev ==
    catalog de: 1 of 1 string
      save = "Speichern"

    line 18: kept in de

    == release at dev ==
    catalog de: 1 of 1 string
      file.save = "Speichern"

    """
  expect_run(input, stdout)
}

test "a kept wording can be corrected, and work that arrives afterwards isn't kept" with scenarios {
  input = """
    nodes dev anna
    language de one other
    language pl one few many
    dev: add quit "Quit \{app}"
    dev: translate quit de "\{app} beenden"
    dev: approve quit de "\{app} beenden"
    dev: sync anna
    anna: translate quit pl "Zakończ \{app}"
    anna: approve quit pl "Zakończ \{app}"
    dev: reword quit "Quit \{app}."
    dev: keep quit 1
    dev: sync anna
    anna: translate quit de "\{app} beenden."
    anna: release
    anna: approve quit de "\{app} beenden."
    anna: sync dev
    dev: release
    """
  stdout = """
    line 11: kept in de

    == release at anna ==
    catalog de: 1 of 1 string
      quit = "\{app} beenden"
    awaiting review de:
      quit v2 "Quit \{app}."
        "\{app} beenden." by anna: not approved
    catalog pl: 0 of 1 string
    stale pl:
      quit v2 "Quit \{app}."
        was v1 "Quit \{app}" = "Zakończ \{app}"
        draft 1: "Zakończ \{app}" (86% match with "Quit \{app}")


    == release at dev ==
    catalog de: 1 of 1 string
      quit = "\{app} beenden."
    catalog pl: 0 of 1 string
    stale pl:
      quit v2 "Quit \{app}."
        was v1 "Quit \{app}" = "Zakończ \{app}"
        draft 1: "Zakończ \{app}" (86% match with "Quit \{app}")

    """
  expect_run(input, stdout)
}

test "keep doesn't take the wording on a was line until it's reviewed" with scenarios {
  input = """
    nodes dev
    language de one other
    dev: add save Save
    dev: translate save de Speichern
    dev: approve save de Speichern
    dev: reword save Store
    dev: reword save Save
    dev: reword save "Save…"
    dev: import de late.po
    dev: release
    dev: keep save 3
    dev: keep save 1
    dev: review de late.po
    dev: release
    dev: keep save 3
    dev: release
    """
  stdout = """
    line 9: import: 0 new, 1 late, 0 unchanged, 0 skipped, 0 refused

    == release at dev ==
    catalog de: 0 of 1 string
    stale de:
      save v4 "Save…"
        was v3 "Save" = "Sichern"
        draft 1: "Speichern" (72% match with "Save")
        draft 2: "Sichern" (72% match with "Save"; not approved)

    line 11: nothing to keep
    line 12: kept in de
    line 13: review: 0 approved, 1 late, 0 unchanged, 0 skipped, 0 refused

    == release at dev ==
    catalog de: 1 of 1 string
      save = "Speichern"

    line 15: kept in de

    == release at dev ==
    catalog de: 1 of 1 string
      save = "Sichern"

    """
  expect_run(input, stdout, [("late.po", entry("save", "Save", "Sichern"))])
}

test "a kept wording is exported, and reviewing the export approves it" with scenarios {
  translated = entry("done", `Copyed %s\n`, `%s kopiert\n`) + entry("save", "Save", "Speichern")
  template = entry("done", `Copied %s\n`) + entry("save", "Save as")
  input = """
    nodes dev
    language de one other
    plurals de "n != 1"
    dev: template de.po
    dev: import de de.po
    dev: review de de.po
    dev: template app.pot prune
    dev: keep done 1
    dev: export de -
    dev: export de out.po
    dev: import de out.po
    dev: review de out.po
    """
  stdout = """
    line 4: template: 2 added, 0 reworded, 0 renamed, 0 removed, 0 unchanged, 0 refused
    line 5: import: 2 new, 0 late, 0 unchanged, 0 skipped, 0 refused
    line 6: review: 2 approved, 0 late, 0 unchanged, 0 skipped, 0 refused
    line 7: template: 0 added, 2 reworded, 0 renamed, 0 removed, 0 unchanged, 0 refused
    line 8: kept in de
    msgid ""
    msgstr ""
    "Language: de\\n"
    "MIME-Version: 1.0\\n"
    "Content-Type: text/plain; charset=UTF-8\\n"
    "Content-Transfer-Encoding: 8bit\\n"
    "Plural-Forms: nplurals=2; plural=n != 1;\\n"

    msgctxt "done"
    msgid "Copied %s\\n"
    msgstr "%s kopiert\\n"
    line 11: import: 0 new, 0 late, 1 unchanged, 0 skipped, 0 refused
    line 12: review: 1 approved, 0 late, 0 unchanged, 0 skipped, 0 refused
    """
  expect_run(input, stdout, [("de.po", translated), ("app.pot", template)])
}

test "keep needs a key, and just one other version with that number" with scenarios {
  input = """
    nodes dev eve
    language de one other
    dev: add find "Find"
    dev: translate find de "Suchen"
    dev: approve find de "Suchen"
    dev: keep find 1
    dev: keep lost 1
    dev: sync eve
    dev: reword find "Find..."
    eve: reword find "Find…"
    dev: sync eve
    dev: reword find "Find:"
    dev: keep find 2
    dev: keep find 4
    dev: keep find 1
    dev: sync eve
    eve: release
    """
  stdout = """
    line 6: dev refused: it has no single other version with that number
    line 7: dev refused: it has no string with that key
    line 13: dev refused: it has no single other version with that number
    line 14: dev refused: it has no single other version with that number
    line 15: kept in de

    == release at eve ==
    catalog de: 1 of 1 string
      find = "Suchen"

    """
  expect_run(input, stdout)
}

test "a version that isn't a count is a script error" with scenarios {
  input = "nodes dev\nlanguage de one other\ndev: add save Save\ndev: keep save old"
  with_files([], () => {
    expect run_command("run", input: input)
      == CommandResult { exit_code: 2, stderr: "translations: line 4: \"old\" isn't a count\n" }
  })
}

test "keep takes the version that lost to the current one, though they share a number" {
  printed = printed_by([
    "dev: sync ann",
    "ann: reword save Save!",
    "ann: keep save 1",
    "dev: reword save Save…",
    "dev: sync ann",
    "dev: keep save 2",
    "dev: keep save {each(0, 3, Size.largest())}",
  ])
  expect printed == [
    "line 9: kept in de",
    "line 12: kept in de",
    "line 13: dev refused: it has no single other version with that number",
  ]
}

test "a keep from the wrong version is put right by another" {
  printed = printed_after_rewording([
    "dev: translate save de Sichern…",
    "dev: approve save de Sichern…",
    "dev: reword save Save",
    "dev: keep save 2",
    "dev: keep save 1",
    "dev: release",
  ])
  expect printed[..2] == ["line 13: kept in de", "line 14: kept in de, ja"]
  expect printed[2].contains("  save = \"Speichern\"\ncatalog ja")
}

test "a wording that doesn't fit the current source isn't kept, and stays stale" {
  text = each(`"Save {n}"`, `"Save %s"`, `$'Save\n'`, "Save Saves")
  printed = printed_by(["dev: reword save {text}", "dev: keep save 1", "dev: release"])
  expect printed[0] == "line 8: nothing to keep"
  expect printed[1].contains("catalog de: 0 of 1 string\nstale de:\n")
}

test "a language whose wording doesn't fit holds up no other" {
  expect printed_after_rewording(["dev: reword save Save Saves", "dev: keep save 1"])
    == ["line 11: kept in ja"]
}

test "keep leaves a language alone if a translation of the current source is approved" {
  printed = printed_after_rewording([
    "dev: translate save de Sichern…",
    "dev: approve save de Sichern…",
    "dev: keep save 1",
    "dev: release",
  ])
  expect printed[0] == "line 12: kept in ja"
  expect printed[1].contains("  save = \"Sichern…\"\ncatalog ja: 1 of 1 string\n")
}

test "a later keep that was made apart only competes, until someone approves its wording" {
  printed = printed_after_rewording([
    "dev: sync ann",
    "ann: translate save de Sichern…",
    "ann: approve save de Sichern…",
    "dev: rename save save",  // These put dev's clock ahead of ann's.
    "dev: rename save save",
    "dev: keep save 1",
    "dev: sync ann",
    "{each("dev", "ann")}: release",
    "ann: approve save de Speichern",
    "ann: release",
  ])
  expect printed[0] == "line 15: kept in de, ja"
  expect printed[1].lines()[2..7] == [
    `  save = "Sichern…"`,
    `competing de:`,
    `  save v2 "Save…"`,
    `    "Speichern" by dev: approved earlier`,
    `    "Sichern…" by ann: ships`,
  ]
  expect printed[2].contains("  save = \"Speichern\"\ncatalog ja")
}

test "an unreviewed translation of the current source stays listed beside the kept wording" {
  printed =
    printed_after_rewording(["dev: translate save de Sichern…", "dev: keep save 1", "dev: release"])
  expect printed[0] == "line 11: kept in de, ja"
  expect printed[1].lines()[2..7] == [
    `  save = "Speichern"`,
    `competing de:`,
    `  save v2 "Save…"`,
    `    "Speichern" by dev: ships`,
    `    "Sichern…" by dev: not approved`,
  ]
}

test "a kept wording loses to one that was approved apart, but not to an unreviewed one"
    with scenarios {
  input = """
    nodes anna dev
    language de one other
    language pl one few many
    dev: add open "Open..."
    dev: translate open de "Öffnen..."
    dev: approve open de "Öffnen..."
    dev: translate open pl "Otwórz..."
    dev: approve open pl "Otwórz..."
    dev: reword open "Open…"
    dev: sync anna
    anna: translate open de "Öffnen…"
    anna: approve open de "Öffnen…"
    dev: translate open pl "Otwórz…"
    dev: keep open 1
    dev: sync anna
    dev: keep open 1
    anna: release
    dev: reword open "Open %s…"
    dev: keep open 2
    """
  stdout = """
    line 14: kept in de, pl
    line 16: nothing to keep

    == release at anna ==
    catalog de: 1 of 1 string
      open = "Öffnen…"
    competing de:
      open v2 "Open…"
        "Öffnen..." by dev: approved earlier
        "Öffnen…" by anna: ships
    catalog pl: 1 of 1 string
      open = "Otwórz..."
    competing pl:
      open v2 "Open…"
        "Otwórz..." by dev: ships
        "Otwórz…" by dev: not approved

    line 19: nothing to keep
    """
  expect_run(input, stdout)
}

test "a kept wording that was reviewed isn't displaced by another keep" with scenarios {
  input = """
    nodes dev anna
    language de one other
    dev: add open Open...
    dev: translate open de Öffnen…
    dev: approve open de Öffnen…
    dev: sync anna
    dev: reword open Open…
    dev: keep open 1
    dev: import de current.po
    dev: review de current.po
    dev: review de current.po
    anna: translate open de Aufmachen...
    anna: approve open de Aufmachen...
    anna: sync dev
    dev: keep open 1
    dev: release
    """
  stdout = """
    line 8: kept in de
    line 9: import: 0 new, 0 late, 1 unchanged, 0 skipped, 0 refused
    line 10: review: 1 approved, 0 late, 0 unchanged, 0 skipped, 0 refused
    line 11: review: 0 approved, 0 late, 1 unchanged, 0 skipped, 0 refused
    line 15: nothing to keep

    == release at dev ==
    catalog de: 1 of 1 string
      open = "Öffnen…"

    """
  expect_run(input, stdout, [("current.po", entry("open", "Open…", "Öffnen…"))])
}

test "after lost power, the same keep finishes the job" with scenarios {
  input = """
    nodes dev anna
    language de one other
    language pl one few many
    dev: add help "Hlep"
    dev: translate help de "Hilfe"
    dev: approve help de "Hilfe"
    dev: translate help pl "Pomoc"
    dev: approve help pl "Pomoc"
    dev: reword help "Help"
    dev: tear 50
    dev: keep help 1
    dev: keep help 1
    dev: restart
    dev: keep help 1
    dev: crash
    dev: restart
    dev: sync anna
    anna: keep help 1
    anna: release
    """
  stdout = """
    line 11: dev lost power while writing, and didn't confirm the write
    line 12: dev is down
    line 14: kept in de, pl
    line 18: nothing to keep

    == release at anna ==
    catalog de: 1 of 1 string
      help = "Hilfe"
    catalog pl: 1 of 1 string
      help = "Pomoc"

    """
  expect_run(input, stdout)
}

test "a language that was written whole as the power failed isn't kept twice" {
  expect printed_after_rewording([
    "dev: tear 100", "dev: keep save 1", "dev: restart", "dev: keep save 1",
  ])
    == [
      "line 11: dev lost power while writing, and didn't confirm the write",
      "line 13: kept in ja",
    ]
}

test "however often the power fails, repeating a keep finishes the job" (seed: Int) {
  codes = List.filled_by(8, i => "l{i}")
  var lines: List<Text> = ["nodes dev", "dev: add save Save"]
  for code in codes {
    lines.append([
      "language {code} other",
      "dev: translate save {code} {code}",
      "dev: approve save {code} {code}",
    ])
  }

  lines.append(["dev: reword save Save…", "network crashes 40"])
  for _ in 0..100 { lines.append(["dev: keep save 1", "dev: restart"]) }
  parsed = parse((lines + ["dev: release"]).join("\n"))
  var net = Network(parsed.nodes, seed), offers = Offers(), last = ""
  for line in parsed.lines { last = run_line(edit net, edit offers, parsed, line) }
  expect last.trim().lines()[1..].join("\n")
    == codes.map(code => "catalog {code}: 1 of 1 string\n  save = \"{code}\"").join("\n")
  expect net.node(0).replica.made_by("dev").count(fact => fact.change is :keep(_)) == codes.size
}
