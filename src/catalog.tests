import ./facts { Fact }
import ./samples { fact, german, project_of, stamp, string_facts }

fn lines(facts: [Frozen<Fact>]) -> List<Text> {
  catalog(project_of(facts), german).map(entry => "{entry.key}={entry.wording.forms[0]}")
}

fn menu() -> List<Frozen<Fact>> {
  string_facts(stamp(1), "save", "Save", "Speichern")
    + string_facts(stamp(4), "open", "Open", "Öffnen")
    + string_facts(stamp(7), "quit", "Quit", none)
}

test "the catalog has the translated strings, by key" {
  expect lines(menu()) == ["open=Öffnen", "save=Speichern"]
  expect lines([]).is_empty()
}

test "a translation follows a rename, and leaves with a removal" {
  expect lines(menu() + [fact(stamp(8), :rename("keep"))]) == ["keep=Speichern", "open=Öffnen"]
  expect lines(menu() + [fact(stamp(8), :remove)]) == ["open=Öffnen"]
}

test "a string that takes a key doesn't get the other string's translation" {
  expect lines(menu() + string_facts(stamp(2, "eve"), "save", "Rescue", none)) == ["open=Öffnen"]
}
