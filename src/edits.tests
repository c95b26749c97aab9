import ./catalog { catalog }
import ./history { current_source }
import ./samples { fact, german, project_of, stamp, string_facts, version }
import ./shipping { open_wordings }

// A project in which "save" ships in German, and "quit" has no translation.
fn menu() -> Project {
  project_of(
    string_facts(stamp(1), "save", "Save", "Speichern")
      + string_facts(stamp(4), "quit", "Quit", none)
  )
}

fn Project.ask(edit self, request: Request) {
  time = 10 + @histories.values().sum(facts => facts.size)
  @add(Frozen.of(decide(self, request, stamp(time), 0)))
}

fn Project.ships(self) -> List<Text> {
  catalog(self, german).map(entry => "{entry.key}={entry.wording.forms[0]}")
}

test "repeating the current text changes nothing, but going back to an earlier one is a new version" {
  var project = menu()
  project.ask(:change("save", :reword(["Save"])))
  expect project.ships() == ["save=Speichern"]
  project.ask(:change("save", :reword(["Store"])))
  project.ask(:change("save", :reword(["Save"])))
  expect current_source(project.history(stamp(1))) == version(3, ["Save"])
  expect project.ships().is_empty()
}

test "a developer settles competing rewordings by repeating either" {
  var project = menu()
  project.add(fact(stamp(5), :reword(version(2, ["Keep"])), [stamp(1)]))
  project.add(fact(stamp(5, "eve"), :reword(version(2, ["Store"])), [stamp(1)]))
  chosen: Text = each("Keep", "Store")
  project.ask(:change("save", :reword([chosen])))
  expect open_sources(project.history(stamp(1))) == [version(2, [chosen])]
}

test "a reviewer settles competing translations by approving either" {
  var project = menu()
  source = version(1, ["Save"])
  project.add(fact(stamp(2, "bo"), :translate(samples.in_german(source, ["Sichern"]))))
  expect open_wordings(project.history(stamp(1)), source, german).size == 2
  chosen: Text = each("Speichern", "Sichern")
  project.ask(:change("save", :approve(german, [chosen])))
  expect open_wordings(project.history(stamp(1)), source, german).size == 1
  expect project.ships() == ["save={chosen}"]
}

test "a key can be used again once it's free, for a string with no translations" {
  var project = menu()
  expect project.ask(:add("save", ["Save"])) fails Refusal.key_in_use
  expect project.ask(:change("quit", :rename("save"))) fails Refusal.key_in_use
  project.ask(:change("save", :remove))
  expect project.ask(:change("save", :remove)) fails Refusal.no_such_string
  project.ask(:add("save", ["Save"]))
  expect project.ships().is_empty()
}

test "forms that don't fit are refused when they're written" {
  var project = menu()
  expect project.ask(:add("n", ["A file", `{n} files`])) fails Refusal.bad_source(
    :other_placeholders
  )
  expect project.ask(:change("quit", :reword([" "]))) fails Refusal.bad_source(:blank_form)
  expect project.ask(:change("quit", :translate(german, ["a", "b"]))) fails Refusal.bad_translation(
    :form_count(1)
  )
}
