// These tests run the real main on a simulated machine.
import server/scenarios { CommandResult, run_command, write_file }
import ./command/helpers { expect_run, with_files }

const demo: [u8] = embed "../demo/menus.txt"
const demo_output: [u8] = embed "../demo/menus.out"

fn without_tallies(output: Str) -> List<Str> {
  output.lines().filter(line => not line.starts_with("settled at"))
}

test "the demo prints what's recorded" with scenarios {
  with_files([("menus.txt", demo)], () => {
    expect run_command("run menus.txt") == CommandResult { stdout: demo_output.utf8_lossy() }
  })
}

test "the network's luck doesn't change the demo's releases" (seed: u32) with scenarios {
  with_files([("menus.txt", demo)], () => {
    expect without_tallies(run_command("run menus.txt --seed {seed}").stdout)
      == without_tallies(demo_output.utf8_lossy())
  })
}

test "the README's example, in which a node syncs while it's offline" with scenarios {
  input = """
    nodes dev anna
    language de one other
    dev: add save "Save"
    dev: add trash "Delete \{n} file" "Delete \{n} files"
    settle
    anna: offline
    anna: translate save de "Speichern"
    anna: approve save de "Speichern"
    anna: translate trash de "\{n} Datei löschen" "\{n} Dateien löschen"
    anna: approve trash de "\{n} Datei löschen" "\{n} Dateien löschen"
    dev: reword save "Save as"
    dev: rename trash file.delete
    anna: sync dev
    dev: release
    """
  with_files([], () => {
    expect without_tallies(run_command("run", input: input).stdout.trim_end()) == [
      "",
      `== release at dev ==`,
      `catalog de: 1 of 2 strings`,
      `  file.delete[one] = "{n} Datei löschen"`,
      `  file.delete[other] = "{n} Dateien löschen"`,
      `stale de:`,
      `  save v2 "Save as"`,
      `    was v1 "Save" = "Speichern"`,
      `    draft 1: "Speichern" (76% match with "Save")`,
    ]
  })
}

test "refusals and outages are printed, and the script goes on" with scenarios {
  input = """
    nodes ann
    language de other
    ann: add a "\{"
    ann: add a ""
    ann: add a Open
    ann: add a Open
    ann: remove b
    ann: adopt a de 1
    ann: approve a de Auf
    ann: crash
    ann: release
    wait 10
    ann: restart
    ann: release
    """
  stdout = """
    line 3: ann refused: the source has a stray brace, or its two forms have different placeholders
    line 4: ann refused: the source can't be used, since a form is blank
    line 6: ann refused: another string has that key
    line 7: ann refused: it has no string with that key
    line 8: ann refused: no release has listed a draft with that number for the current source
    line 9: ann refused: it has no translation of the current source with that exact wording
    line 11: ann is down

    == release at ann ==
    catalog de: 0 of 1 string
    untranslated de:
      a v1 "Open"

    """
  expect_run(input, stdout)
}

test "adopting one draft doesn't change what the next one's number means" with scenarios {
  input = """
    nodes dev
    language de one other
    dev: add cut "Cut text"
    dev: add copy "Copy text"
    dev: translate cut de "Text ausschneiden"
    dev: translate copy de "Text kopieren"
    dev: reword cut "Cut selected text"
    dev: reword copy "Copy selected text"
    dev: release
    dev: adopt cut de 1
    dev: adopt copy de 1
    dev: release
    """
  with_files([], () => {
    lines = run_command("run", input: input).stdout.trim_end().lines().map(line => copy line)
    expect lines.any(line => line.starts_with(`    draft 1: "Text kopieren"`))
    expect lines.last_items(5) == [
      `awaiting review de:`,
      `  copy v2 "Copy selected text"`,
      `    "Text kopieren" by dev: not approved`,
      `  cut v2 "Cut selected text"`,
      `    "Text ausschneiden" by dev: not approved`,
    ]
  })
}

// Each of these can change which drafts ann would be offered for "copy", or their order.
table Meanwhile | lines: Str {
  adopt         | "ann: adopt cut de 1"
  translate     | "ann: translate paste de Neu"
  correct       | "dev: translate keep de Anders"
  approve       | "dev: approve keep de Behalten"
  add           | "dev: add twin 'Copy selected text'\ndev: translate twin de Zwilling"
  rename        | "ann: rename copy other\nann: rename other copy"
  sync          | "ann: sync dev"
  restart       | "ann: crash\nann: restart"
  release       | "dev: release"
}

type Interlude = List<Meanwhile> where it.size <= 6
type DraftNumber = Int where 0 <= it <= 4

// The lines under the "copy" entry of a release.
fn copy_entry(release: Str) -> List<Str> {
  lines = (release.cut_text("\n  copy v2 ").1 else panic("it's listed")).lines()[1..]
  copy lines[..lines.find_where(line => not line.starts_with("    ")) else lines.size]
}

test "whatever happens after a release, adopt takes the draft that it printed" (
  interlude: Interlude,
  number: DraftNumber,
  is_own_release: Bool,
) with scenarios {
  start = """
    nodes dev ann
    language de one other
    dev: add cut "Cut text"
    dev: add copy "Copy text"
    dev: add paste "Paste selected text"
    dev: add keep "Keep selected text"
    dev: translate cut de Ausschneiden
    dev: translate copy de Kopieren
    dev: translate keep de Behalten
    dev: reword cut "Cut selected text"
    dev: reword copy "Copy selected text"
    ann: sync dev
    {if is_own_release { "ann" } else { "dev" }}: release
    """
  end = "ann: adopt copy de {number}\nann: release"
  input = "{start}\n{interlude.map(step => "{step.lines}\n").join("")}{end}"
  with_files([], () => {
    output = run_command("run", input: input).stdout
    releases = output.split_text("== release at ").list()[1..]

    // She goes by her own release, and by dev's latest if she has printed none.
    drafts = copy_entry(releases[if is_own_release { 0 } else { releases.size - 2 }])
    after = copy_entry(releases[releases.size - 1])
    if drafts.filter_map(line => line.strip_prefix("    draft {number}: ")) is [draft] {
      expect after == ["    {draft.cut(' ').0} by ann: not approved"]
    } else {
      expect output.contains("line {input.lines().size - 1}: ann refused: ")
      expect after[0] == `    was v1 "Copy text" = "Kopieren"`
    }
  })
}

test "a draft with other printf placeholders is marked, and can't be adopted" with scenarios {
  input = """
    nodes dev anna
    language de one other
    dev: add del "Delete the file %s"
    anna: sync dev
    anna: translate del de "Datei %s löschen"
    anna: approve del de "Datei %s löschen"
    dev: reword del "Delete the file"
    anna: sync dev
    anna: release
    anna: adopt del de 1
    """
  stdout = """

    == release at anna ==
    catalog de: 0 of 1 string
    stale de:
      del v2 "Delete the file"
        was v1 "Delete the file %s" = "Datei %s löschen"
        draft 1: "Datei %s löschen" (91% match with "Delete the file %s"; its placeholders don't match)

    line 10: anna refused: the translation doesn't fit the source, since its placeholders don't match
    """
  expect_run(input, stdout)
}

test "adopt goes by the node's own last listing" with scenarios {
  input = """
    nodes dev
    language de one other
    dev: add save "Save file"
    dev: translate save de "Datei sichern"
    dev: add all "Save files"
    dev: release
    dev: translate save de "Datei speichern"
    dev: release
    dev: adopt all de 1
    dev: release
    """
  stdout = """

    == release at dev ==
    catalog de: 0 of 2 strings
    awaiting review de:
      save v1 "Save file"
        "Datei sichern" by dev: not approved
    untranslated de:
      all v1 "Save files"
        draft 1: "Datei sichern" (85% match with "Save file"; not approved)


    == release at dev ==
    catalog de: 0 of 2 strings
    awaiting review de:
      save v1 "Save file"
        "Datei speichern" by dev: not approved
    untranslated de:
      all v1 "Save files"
        draft 1: "Datei speichern" (85% match with "Save file"; not approved)


    == release at dev ==
    catalog de: 0 of 2 strings
    awaiting review de:
      all v1 "Save files"
        "Datei speichern" by dev: not approved
      save v1 "Save file"
        "Datei speichern" by dev: not approved

    """
  expect_run(input, stdout)
}

test "a node without a listing goes by the latest from another" with scenarios {
  input = """
    nodes dev anna boris
    language de one other
    dev: add save "Save file"
    dev: translate save de "Datei sichern"
    dev: add all "Save files"
    boris: sync dev
    boris: release
    dev: translate save de "Datei speichern"
    dev: release
    anna: sync dev
    anna: adopt all de 1
    anna: release
    """
  stdout = """

    == release at boris ==
    catalog de: 0 of 2 strings
    awaiting review de:
      save v1 "Save file"
        "Datei sichern" by dev: not approved
    untranslated de:
      all v1 "Save files"
        draft 1: "Datei sichern" (85% match with "Save file"; not approved)


    == release at dev ==
    catalog de: 0 of 2 strings
    awaiting review de:
      save v1 "Save file"
        "Datei speichern" by dev: not approved
    untranslated de:
      all v1 "Save files"
        draft 1: "Datei speichern" (85% match with "Save file"; not approved)


    == release at anna ==
    catalog de: 0 of 2 strings
    awaiting review de:
      all v1 "Save files"
        "Datei speichern" by anna: not approved
      save v1 "Save file"
        "Datei speichern" by dev: not approved

    """
  expect_run(input, stdout)
}

test "a release that listed no drafts for a source doesn't count for adopt" with scenarios {
  input = """
    nodes dev anna
    language de one other
    dev: add all "Save files"
    anna: sync dev
    anna: release
    dev: add save "Save file"
    dev: translate save de "Datei speichern"
    dev: release
    anna: sync dev
    anna: adopt all de 1
    anna: release
    """
  stdout = """

    == release at anna ==
    catalog de: 0 of 1 string
    untranslated de:
      all v1 "Save files"


    == release at dev ==
    catalog de: 0 of 2 strings
    awaiting review de:
      save v1 "Save file"
        "Datei speichern" by dev: not approved
    untranslated de:
      all v1 "Save files"
        draft 1: "Datei speichern" (85% match with "Save file"; not approved)


    == release at anna ==
    catalog de: 0 of 2 strings
    awaiting review de:
      all v1 "Save files"
        "Datei speichern" by anna: not approved
      save v1 "Save file"
        "Datei speichern" by dev: not approved

    """
  expect_run(input, stdout)
}

test "a script that can't be used exits with 2, before any of it runs" with scenarios {
  with_files([], () => {
    expect run_command("run", input: "nodes ann\nann: release\nbo: crash") == CommandResult {
      exit_code: 2,
      stderr: "translations: line 3: \"bo\" isn't on an earlier nodes line\n",
    }

    expect run_command("run x")
      == CommandResult { exit_code: 2, stderr: "translations: \"x\": no such file or folder\n" }
    write_file("latin1", [u8(0xe4)])
    expect run_command("run latin1")
      == CommandResult { exit_code: 2, stderr: "translations: the script isn't UTF-8\n" }
  })
}

test "an empty script prints nothing, even with a byte-order mark" with scenarios {
  with_files([], () => {
    expect run_command("run", input: each("", "\u{FEFF}# Hi")) == CommandResult {}
  })
}

test "a seed repeats a simulation, and another seed changes it" with scenarios {
  with_files([], () => {
    first = run_command("simulate --edits 40 --seed 7")
    expect first.exit_code == 0 and first.stdout.contains("catalog pl")
    expect run_command("simulate --edits 40 --seed 7") == first
    expect run_command("simulate --edits 40 --seed 8") != first
  })
}

test "a simulation's options are checked" with scenarios {
  with_files([], () => {
    expect run_command("simulate {each("--nodes 0", "--loss 101", "--edits -1")}").exit_code == 2
  })
}
