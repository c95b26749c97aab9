// Which draft `adopt` takes, and when it's refused.
import server/scenarios { run_command }
import ./helpers { expect_run, printed_by, with_files }

const unlisted = "no release has listed a draft with that number for the current source"

// Each of these can change which drafts ann would be offered for "copy", or their order.
table Meanwhile | lines: Str {
  adopt         | "ann: adopt cut de 1"
  translate     | "ann: translate paste de Neu"
  correct       | "dev: translate keep de Anders"
  approve       | "dev: approve keep de Behalten"
  add           | "dev: add twin 'Copy selected text'\ndev: translate twin de Zwilling"
  rename        | "ann: rename copy other\nann: rename other copy"
  sync          | "ann: sync dev"
  restart       | "ann: crash\nann: restart"
  release       | "dev: release"
}

type Interlude = List<Meanwhile> where it.size <= 6
type DraftNumber = Int where 0 <= it <= 4

// The lines under the "copy" entry of a release.
fn copy_entry(release: Str) -> List<Str> {
  lines = (release.cut_text("\n  copy v2 ").1 else panic("it's listed")).lines()[1..]
  copy lines[..lines.find_where(line => not line.starts_with("    ")) else lines.size]
}

test "an adopted draft ships only once it's approved again" {
  printed = printed_by([
    "dev: reword save Save…",
    "dev: release",
    "dev: approve save de Speichern",
    "dev: adopt save de 1",
    "dev: release",
    "dev: approve save de Speichern",
    "dev: release",
  ])
  expect printed[1]
    == "line 9: dev refused: it has no translation of the current source with that exact wording"
  expect printed[2].contains("catalog de: 0 of 1 string\nawaiting review de:\n")
  expect printed[3].contains("catalog de: 1 of 1 string\n  save = \"Speichern\"\n")
}

test "only a draft that was printed for this source and language can be adopted" {
  wanted = each("de 0", "de 2", "de {Size.largest()}", "ja 1")
  expect printed_by(["dev: reword save Save…", "dev: release", "dev: adopt save {wanted}"])[1]
    == "line 9: dev refused: {unlisted}"
  expect printed_by(["dev: reword save Save…", "dev: adopt save de 1"])
    == ["line 8: dev refused: {unlisted}"]
  expect printed_by([
    "dev: reword save Save…",
    "dev: release",
    "dev: reword save Save!",
    "dev: adopt save de 1",
  ])[1] == "line 10: dev refused: {unlisted}"
}

test "adopting needs a node that's up and has the string" {
  expect printed_by(["ann: adopt save de 1", "ann: crash", "ann: adopt save de 1"])
    == ["line 7: ann refused: it has no string with that key", "line 9: ann is down"]
}

test "a draft that no longer fits can't be adopted as it is" {
  expect printed_by([`dev: reword save "Save {n}"`, "dev: release", "dev: adopt save de 1"])[1]
    == "line 9: dev refused: the translation doesn't fit the source, since its placeholders don't match"
}

test "a draft with other printf placeholders is marked, and can't be adopted" with scenarios {
  input = """
    nodes dev anna
    language de one other
    dev: add del "Delete the file %s"
    anna: sync dev
    anna: translate del de "Datei %s löschen"
    anna: approve del de "Datei %s löschen"
    dev: reword del "Delete the file"
    anna: sync dev
    anna: release
    anna: adopt del de 1
    """
  stdout = """

    == release at anna ==
    catalog de: 0 of 1 string
    stale de:
      del v2 "Delete the file"
        was v1 "Delete the file %s" = "Datei %s löschen"
        draft 1: "Datei %s löschen" (91% match with "Delete the file %s"; its placeholders don't match)

    line 10: anna refused: the translation doesn't fit the source, since its placeholders don't match
    """
  expect_run(input, stdout)
}

test "other outer line breaks spoil a source, a draft and its adoption" {
  reason = "its outer line breaks don't match"
  printed = printed_by([
    `dev: add files $'File\n' Files`,
    `dev: reword save $'Save\n'`,
    "dev: release",
    "dev: adopt save de 1",
  ])
  expect printed[0] == "line 7: dev refused: the source can't be used, since {reason}"
  expect printed[1].contains("match with \"Save\"; {reason})")
  expect printed[2]
    == "line 10: dev refused: the translation doesn't fit the source, since {reason}"
}

test "adopt goes by the node's own last listing" with scenarios {
  input = """
    nodes dev
    language de one other
    dev: add save "Save file"
    dev: translate save de "Datei sichern"
    dev: add all "Save files"
    dev: release
    dev: translate save de "Datei speichern"
    dev: release
    dev: adopt all de 1
    dev: release
    """
  stdout = """

    == release at dev ==
    catalog de: 0 of 2 strings
    awaiting review de:
      save v1 "Save file"
        "Datei sichern" by dev: not approved
    untranslated de:
      all v1 "Save files"
        draft 1: "Datei sichern" (85% match with "Save file"; not approved)


    == release at dev ==
    catalog de: 0 of 2 strings
    awaiting review de:
      save v1 "Save file"
        "Datei speichern" by dev: not approved
    untranslated de:
      all v1 "Save files"
        draft 1: "Datei speichern" (85% match with "Save file"; not approved)


    == release at dev ==
    catalog de: 0 of 2 strings
    awaiting review de:
      all v1 "Save files"
        "Datei speichern" by dev: not approved
      save v1 "Save file"
        "Datei speichern" by dev: not approved

    """
  expect_run(input, stdout)
}

test "a node without a listing goes by the latest from another" with scenarios {
  input = """
    nodes dev anna boris
    language de one other
    dev: add save "Save file"
    dev: translate save de "Datei sichern"
    dev: add all "Save files"
    boris: sync dev
    boris: release
    dev: translate save de "Datei speichern"
    dev: release
    anna: sync dev
    anna: adopt all de 1
    anna: release
    """
  stdout = """

    == release at boris ==
    catalog de: 0 of 2 strings
    awaiting review de:
      save v1 "Save file"
        "Datei sichern" by dev: not approved
    untranslated de:
      all v1 "Save files"
        draft 1: "Datei sichern" (85% match with "Save file"; not approved)


    == release at dev ==
    catalog de: 0 of 2 strings
    awaiting review de:
      save v1 "Save file"
        "Datei speichern" by dev: not approved
    untranslated de:
      all v1 "Save files"
        draft 1: "Datei speichern" (85% match with "Save file"; not approved)


    == release at anna ==
    catalog de: 0 of 2 strings
    awaiting review de:
      all v1 "Save files"
        "Datei speichern" by anna: not approved
      save v1 "Save file"
        "Datei speichern" by dev: not approved

    """
  expect_run(input, stdout)
}

test "a release that listed no drafts for a source doesn't count for adopt" with scenarios {
  input = """
    nodes dev anna
    language de one other
    dev: add all "Save files"
    anna: sync dev
    anna: release
    dev: add save "Save file"
    dev: translate save de "Datei speichern"
    dev: release
    anna: sync dev
    anna: adopt all de 1
    anna: release
    """
  stdout = """

    == release at anna ==
    catalog de: 0 of 1 string
    untranslated de:
      all v1 "Save files"


    == release at dev ==
    catalog de: 0 of 2 strings
    awaiting review de:
      save v1 "Save file"
        "Datei speichern" by dev: not approved
    untranslated de:
      all v1 "Save files"
        draft 1: "Datei speichern" (85% match with "Save file"; not approved)


    == release at anna ==
    catalog de: 0 of 2 strings
    awaiting review de:
      all v1 "Save files"
        "Datei speichern" by anna: not approved
      save v1 "Save file"
        "Datei speichern" by dev: not approved

    """
  expect_run(input, stdout)
}

test "adopting one draft doesn't change what the next one's number means" with scenarios {
  input = """
    nodes dev
    language de one other
    dev: add cut "Cut text"
    dev: add copy "Copy text"
    dev: translate cut de "Text ausschneiden"
    dev: translate copy de "Text kopieren"
    dev: reword cut "Cut selected text"
    dev: reword copy "Copy selected text"
    dev: release
    dev: adopt cut de 1
    dev: adopt copy de 1
    dev: release
    """
  with_files([], () => {
    lines = run_command("run", input: input).stdout.trim_end().lines().map(line => copy line)
    expect lines.any(line => line.starts_with(`    draft 1: "Text kopieren"`))
    expect lines.last_items(5) == [
      `awaiting review de:`,
      `  copy v2 "Copy selected text"`,
      `    "Text kopieren" by dev: not approved`,
      `  cut v2 "Cut selected text"`,
      `    "Text ausschneiden" by dev: not approved`,
    ]
  })
}

test "whatever happens after a release, adopt takes the draft that it printed" (
  interlude: Interlude,
  number: DraftNumber,
  is_own_release: Bool,
) with scenarios {
  start = """
    nodes dev ann
    language de one other
    dev: add cut "Cut text"
    dev: add copy "Copy text"
    dev: add paste "Paste selected text"
    dev: add keep "Keep selected text"
    dev: translate cut de Ausschneiden
    dev: translate copy de Kopieren
    dev: translate keep de Behalten
    dev: reword cut "Cut selected text"
    dev: reword copy "Copy selected text"
    ann: sync dev
    {if is_own_release { "ann" } else { "dev" }}: release
    """
  end = "ann: adopt copy de {number}\nann: release"
  input = "{start}\n{interlude.map(step => "{step.lines}\n").join("")}{end}"
  with_files([], () => {
    output = run_command("run", input: input).stdout
    releases = output.split_text("== release at ").list()[1..]

    // She goes by her own release, and by dev's latest if she has printed none.
    drafts = copy_entry(releases[if is_own_release { 0 } else { releases.size - 2 }])
    after = copy_entry(releases[releases.size - 1])
    if drafts.filter_map(line => line.strip_prefix("    draft {number}: ")) is [draft] {
      expect after == ["    {draft.cut(' ').0} by ann: not approved"]
    } else {
      expect output.contains("line {input.lines().size - 1}: ann refused: ")
      expect after[0] == `    was v1 "Copy text" = "Kopieren"`
    }
  })
}
