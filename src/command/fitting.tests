// A source or a translation is refused for its placeholders, or for the characters that it has.
import server/scenarios
import ./helpers { entry, expect_run }

test "a translation with other printf placeholders is refused, and doesn't ship" with scenarios {
  input = """
    nodes dev
    language de one other
    dev: add del "Delete %s (%d)"
    dev: translate del de "Löschen %d"
    dev: approve del de "Löschen %d"
    dev: release
    """
  stdout = """
    line 4: dev refused: the translation doesn't fit the source, since its placeholders don't match
    line 5: dev refused: it has no translation of the current source with that exact wording

    == release at dev ==
    catalog de: 0 of 1 string
    untranslated de:
      del v1 "Delete %s (%d)"

    """
  expect_run(input, stdout)
}

test "printf placeholders move only by number, match exactly, and count alongside braces"
    with scenarios {
  input = """
    nodes dev
    language de one other
    dev: add del "Delete %s (%d)"
    dev: translate del de "(%d) %s löschen"
    dev: translate del de '(%2$d) %s löschen'
    dev: translate del de '(%1$d) %2$s löschen'
    dev: translate del de '(%2$d) %1$s %1$s löschen'
    dev: translate del de '(%2$d) %1$s löschen'
    dev: approve del de '(%2$d) %1$s löschen'
    dev: add done "\{disk}: %.1f%% of %lu"
    dev: translate done de "\{disk}: %.2f%% von %lu"
    dev: translate done de "\{disk}: %.1f%% von %u"
    dev: translate done de "\{disk}: %.1f% von %lu"
    dev: translate done de "%.1f%% von %lu"
    dev: translate done de "%.1f Prozent von %lu auf \{disk}"
    dev: approve done de "%.1f Prozent von %lu auf \{disk}"
    dev: release
    """
  stdout = """
    line 4: dev refused: the translation doesn't fit the source, since its placeholders don't match
    line 5: dev refused: the translation doesn't fit the source, since its placeholders don't match
    line 6: dev refused: the translation doesn't fit the source, since its placeholders don't match
    line 7: dev refused: the translation doesn't fit the source, since its placeholders don't match
    line 11: dev refused: the translation doesn't fit the source, since its placeholders don't match
    line 12: dev refused: the translation doesn't fit the source, since its placeholders don't match
    line 13: dev refused: the translation doesn't fit the source, since its placeholders don't match
    line 14: dev refused: the translation doesn't fit the source, since its placeholders don't match

    == release at dev ==
    catalog de: 2 of 2 strings
      del = "(%2$d) %1$s löschen"
      done = "%.1f Prozent von %lu auf \{disk}"

    """
  expect_run(input, stdout)
}

test "a stray percent sign is usable, and every plural form needs every printf placeholder"
    with scenarios {
  input = """
    nodes dev
    language de one other
    dev: add sale "50% off"
    dev: add date "%d %B %Y"
    dev: add zoom "Zoom \{n}%"
    dev: translate sale de "50 % Rabatt"
    dev: approve sale de "50 % Rabatt"
    dev: translate date de "%e. %B %Y"
    dev: approve date de "%e. %B %Y"
    dev: translate zoom de "Zoom \{n} %s"
    dev: translate zoom de "Zoom \{n} Prozent"
    dev: approve zoom de "Zoom \{n} Prozent"
    dev: add files "One file" "%d files"
    dev: add files "%d file" "%d files"
    dev: translate files de "Eine Datei" "%d Dateien"
    dev: translate files de "%d Datei" "%s Dateien"
    dev: translate files de "%d Datei" "%d Dateien"
    dev: approve files de "%d Datei" "%d Dateien"
    dev: release
    """
  stdout = """
    line 10: dev refused: the translation doesn't fit the source, since its placeholders don't match
    line 13: dev refused: the source has a stray brace, or its two forms have different placeholders
    line 15: dev refused: the translation doesn't fit the source, since its placeholders don't match
    line 16: dev refused: the translation doesn't fit the source, since its placeholders don't match

    == release at dev ==
    catalog de: 4 of 4 strings
      date = "%e. %B %Y"
      files[one] = "%d Datei"
      files[other] = "%d Dateien"
      sale = "50 % Rabatt"
      zoom = "Zoom \{n} Prozent"

    """
  expect_run(input, stdout)
}

test "a form that looks empty is refused, and a joiner beside visible text ships untouched"
    with scenarios {
  input = """
    nodes dev
    language de one other
    language fa one other
    dev: add open "Open"
    dev: translate open de "\u{200B}"
    dev: approve open de "\u{200B}"
    dev: translate open de "\u{FEFF} \u{AD}\u{3164}"
    dev: translate open de "\u{7}"
    dev: reword open "\u{2060}"
    dev: add tabs "Tabs"
    dev: translate tabs fa "زبانه\u{200C}ها"
    dev: approve tabs fa "زبانه\u{200C}ها"
    dev: release
    """
  stdout = """
    line 5: dev refused: the translation doesn't fit the source, since a form is blank
    line 6: dev refused: it has no translation of the current source with that exact wording
    line 7: dev refused: the translation doesn't fit the source, since a form is blank
    line 8: dev refused: the translation doesn't fit the source, since a form is blank
    line 9: dev refused: the source can't be used, since a form is blank

    == release at dev ==
    catalog de: 0 of 2 strings
    untranslated de:
      open v1 "Open"
      tabs v1 "Tabs"
    catalog fa: 1 of 2 strings
      tabs = "زبانه\u{200C}ها"
    untranslated fa:
      open v1 "Open"

    """
  expect_run(input, stdout)
}

test "a source or a translation with U+0000 or U+0004 is refused" with scenarios {
  file = entry("open", "Open %s", "Öffne\u{0} %s")
    + entry("save", "Save", "Spei\u{4}chern")
    + entry("quit", "menu\u{4}Quit")
    + entry("copy", "Copy %s", "Kopieren\u{4}")
    + entry("find", "Find", `Suchen\tF3`)
  input = """
    nodes dev
    language de one other
    dev: template de.po
    dev: import de de.po
    dev: release
    """
  stdout = """
    line 3: dev refused quit: the source can't be used, since a form has U+0000 or U+0004
    line 3: template: 4 added, 0 reworded, 0 renamed, 0 removed, 0 unchanged, 1 refused
    line 4: dev refused open: the translation doesn't fit the source, since a form has U+0000 or U+0004
    line 4: dev refused save: the translation doesn't fit the source, since a form has U+0000 or U+0004
    line 4: dev refused copy: the translation doesn't fit the source, since its placeholders don't match
    line 4: import: 1 new, 0 late, 0 unchanged, 1 skipped, 3 refused

    == release at dev ==
    catalog de: 0 of 4 strings
    awaiting review de:
      find v1 "Find"
        "Suchen\\tF3" by dev: not approved
    untranslated de:
      copy v1 "Copy %s"
      open v1 "Open %s"
      save v1 "Save"

    """
  expect_run(input, stdout, [("de.po", file)])
}
