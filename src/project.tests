import ./samples { fact, project_of, stamp, string_facts }

test "a renamed string is found by its new key alone" {
  project = project_of(
    string_facts(stamp(1), "open", "Open", none) + [fact(stamp(2), :rename("file.open"))]
  )
  expect project.find("file.open") == stamp(1)
  expect project.find("open") is none
  expect project.labels().map(label => label.text) == ["file.open"]
}

test "a key that two strings were given goes to the later, and the other can still be named" {
  var facts = string_facts(stamp(1), "open", "Open", none)
    + string_facts(stamp(2, "eve"), "open", "Open…", none)
  if each(false, true) { facts.reverse() }
  project = project_of(facts)
  expect project.labels().map(label => label.text) == ["open", "open~dev.1"]
  expect project.find("open") == stamp(2, "eve")
  expect project.find("open~dev.1") == stamp(1)
  expect project.find("open~eve.2") is none
}

test "a removed string gives up its key" {
  project = project_of(string_facts(stamp(1), "open", "Open", none) + [fact(stamp(2), :remove)])
  expect project.holder("open") is none
  expect project.labels().is_empty()
}
