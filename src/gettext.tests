// These tests run the real main on a simulated machine, with scripts that name PO files.
import server/scenarios { CommandResult, check_all_or_nothing, read_file, run_command }
import ./main

fn with_files(files: [(Str, [u8])], scene: fn()) {
  scenarios.run(main.main, autostart: false, files: files, scene)
}

const japanese = """
  nodes dev
  language ja other
  plurals ja '"0"'
  dev: add trash "%d file" "%d files"
  dev: translate trash ja "%d 個"
  dev: approve trash ja "%d 個"
  dev: translate trash ja "%d 件"
  dev: add open Open
  dev: translate open ja 開く
  """

test "an export has only what ships, and a file gets the bytes that are printed" with scenarios {
  expected = """
    msgid ""
    msgstr ""
    "Language: ja\\n"
    "MIME-Version: 1.0\\n"
    "Content-Type: text/plain; charset=UTF-8\\n"
    "Content-Transfer-Encoding: 8bit\\n"
    "Plural-Forms: nplurals=1; plural=\\"0\\";\\n"

    msgctxt "trash"
    msgid "%d file"
    msgid_plural "%d files"
    msgstr[0] "%d 個"
    """
  with_files([("ja.po", "old ".repeat(999))], () => {
    expect run_command("run", input: "{japanese}\ndev: export ja ja.po\ndev: export ja -")
      == CommandResult { stdout: expected + "\n" }
    expect read_file("ja.po") == expected + "\n"
  })
}

test "an export replaces its file whole or not at all" with scenarios {
  with_files([("ja.po", "old")], () => {
    check_all_or_nothing("run", input: "{japanese}\ndev: export ja ja.po")
  })
}

test "a node that's down leaves the file alone" with scenarios {
  with_files([("ja.po", "old")], () => {
    expect run_command("run", input: "{japanese}\ndev: crash\ndev: export ja ja.po")
      == CommandResult { stdout: "line 11: dev is down\n" }
    expect read_file("ja.po") == "old"
  })
}

test "a file that can't be written stops the run" with scenarios {
  with_files([], () => {
    expect run_command("run", input: "{japanese}\ndev: export ja po/ja.po\ndev: release")
      == CommandResult {
        exit_code: 2,
        stderr: "translations: \"po/ja.po\": no such file or folder\n",
      }
  })
}

test "exporting without a formula is a script error" with scenarios {
  with_files([], () => {
    expect run_command("run", input: "nodes dev\nlanguage pl one few many\ndev: export pl -\n")
      == CommandResult {
        exit_code: 2,
        stderr: "translations: line 3: \"pl\" isn't on an earlier plurals line\n",
      }
  })
}
