// The command as a whole: its options, its exit codes and the demo. src/command/ has the tests of
// each kind of script line.
import server/scenarios { CommandResult, run_command, write_file }
import ./command/helpers { as_printed, expect_run, with_files }

const demo: [u8] = embed "../demo/menus.txt"
const demo_output: [u8] = embed "../demo/menus.out"

fn without_tallies(output: Str) -> List<Str> {
  output.lines().filter(line => not line.starts_with("settled at"))
}

test "the demo prints what's recorded" with scenarios {
  with_files([("menus.txt", demo)], () => {
    expect run_command("run menus.txt") == CommandResult { stdout: demo_output.utf8_lossy() }
  })
}

test "the network's luck doesn't change the demo's releases" (seed: u32) with scenarios {
  with_files([("menus.txt", demo)], () => {
    expect without_tallies(run_command("run menus.txt --seed {seed}").stdout)
      == without_tallies(demo_output.utf8_lossy())
  })
}

test "a node syncs while it's offline" with scenarios {
  input = """
    nodes dev anna
    language de one other
    dev: add save "Save"
    dev: add trash "Delete \{n} file" "Delete \{n} files"
    settle
    anna: offline
    anna: translate save de "Speichern"
    anna: approve save de "Speichern"
    anna: translate trash de "\{n} Datei löschen" "\{n} Dateien löschen"
    anna: approve trash de "\{n} Datei löschen" "\{n} Dateien löschen"
    dev: reword save "Save as"
    dev: rename trash file.delete
    anna: sync dev
    dev: release
    """
  with_files([], () => {
    expect without_tallies(run_command("run", input: input).stdout.trim_end()) == [
      "",
      `== release at dev ==`,
      `catalog de: 1 of 2 strings`,
      `  file.delete[one] = "{n} Datei löschen"`,
      `  file.delete[other] = "{n} Dateien löschen"`,
      `stale de:`,
      `  save v2 "Save as"`,
      `    was v1 "Save" = "Speichern"`,
      `    draft 1: "Speichern" (76% match with "Save")`,
    ]
  })
}

test "refusals and outages are printed, and the script goes on" with scenarios {
  input = """
    nodes ann
    language de other
    ann: add a "\{"
    ann: add a ""
    ann: add a Open
    ann: add a Open
    ann: remove b
    ann: adopt a de 1
    ann: approve a de Auf
    ann: crash
    ann: release
    wait 10
    ann: restart
    ann: release
    """
  stdout = """
    line 3: ann refused: the source has a stray brace, or its two forms have different placeholders
    line 4: ann refused: the source can't be used, since a form is blank
    line 6: ann refused: another string has that key
    line 7: ann refused: it has no string with that key
    line 8: ann refused: no release has listed a draft with that number for the current source
    line 9: ann refused: it has no translation of the current source with that exact wording
    line 11: ann is down

    == release at ann ==
    catalog de: 0 of 1 string
    untranslated de:
      a v1 "Open"

    """
  expect_run(input, stdout)
}

test "nodes that can't settle end the run with 1" with scenarios {
  input = """
    nodes dev anna
    language de one other
    network loss 100
    dev: add open Open
    wait 50
    anna: release
    settle
    dev: release
    """
  stdout = """

    == release at anna ==
    catalog de: 0 of 0 strings

    """
  with_files([], () => {
    expect run_command("run", input: input) == CommandResult {
      exit_code: 1,
      stdout: as_printed(stdout),
      stderr: "translations: the nodes can't settle: nothing got through in 100,000 ticks\n",
    }
  })
}

test "a script that can't be used exits with 2, before any of it runs" with scenarios {
  with_files([], () => {
    expect run_command("run", input: "nodes ann\nann: release\nbo: crash") == CommandResult {
      exit_code: 2,
      stderr: "translations: line 3: \"bo\" isn't on an earlier nodes line\n",
    }

    expect run_command("run x")
      == CommandResult { exit_code: 2, stderr: "translations: \"x\": no such file or folder\n" }
    write_file("latin1", [u8(0xe4)])
    expect run_command("run latin1")
      == CommandResult { exit_code: 2, stderr: "translations: the script isn't UTF-8\n" }
  })
}

test "an empty script prints nothing, even with a byte-order mark" with scenarios {
  with_files([], () => {
    expect run_command("run", input: each("", "\u{FEFF}# Hi")) == CommandResult {}
  })
}

test "a seed repeats a simulation, and another seed changes it" with scenarios {
  with_files([], () => {
    first = run_command("simulate --edits 40 --seed 7")
    expect first.exit_code == 0 and first.stdout.contains("catalog pl")
    expect run_command("simulate --edits 40 --seed 7") == first
    expect run_command("simulate --edits 40 --seed 8") != first
  })
}

test "a simulation's options are checked" with scenarios {
  with_files([], () => {
    expect run_command("simulate {each("--nodes 0", "--loss 101", "--edits -1")}").exit_code == 2
  })
}
