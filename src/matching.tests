import ./samples { fact, german, project_of, stamp, string_facts, version }

const answer = Answer { key: "save", source: ["Save"], language: german, forms: ["Speichern"] }

test "the current version comes first, and then the highest number, whatever their stamps" {
  var project = project_of(string_facts(stamp(1), "save", "Save", none))
  project.add(fact(stamp(5), :reword(version(5, ["Save"]))))
  project.add(fact(stamp(6, "eve"), :reword(version(3, ["Save"]))))
  expect answer.match_in(project)?.wording.source == version(3, ["Save"])
  project.add(fact(stamp(7, "eve"), :reword(version(4, ["Save", "Saves"]))))
  expect answer.match_in(project)?.wording.source == version(5, ["Save"])
}

test "the key's holder comes first, even if only another string has the text now" {
  var project = project_of(
    string_facts(stamp(1), "keep", "Save", none)
      + string_facts(stamp(2, "eve"), "save", "Save", none)
  )
  project.add(fact(stamp(3), :reword(version(2, ["Store"]))))
  expect answer.match_in(project)?.string == stamp(2, "eve")
  project.add(fact(stamp(4), :rename("save")))
  expect answer.match_in(project)?.wording.source == version(1, ["Save"])
}
