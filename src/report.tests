import ./facts { Fact }
import ./samples { fact, german, in_german, project_of, stamp, string_facts, version }

fn printed(facts: [Frozen<Fact>]) -> Text { release(project_of(facts), [german]).text.trim_end() }

fn save() -> List<Frozen<Fact>> { string_facts(stamp(1), "save", "Save", "Speichern") }

test "an empty project has an empty catalog" { expect printed([]) == "catalog de: 0 of 0 strings" }

test "each plural form is printed under its name, and on one line" {
  files = version(1, [`{n} file`, `{n} files`])
  wording = in_german(files, [`{n} "Datei"`, "\{n}\nDateien"])
  facts = [
    fact(stamp(1), :add("files", files)),
    fact(stamp(2), :translate(wording)),
    fact(stamp(3), :approve(wording)),
  ]
  expect printed(facts).lines() == [
    `catalog de: 1 of 1 string`,
    `  files[one] = "{n} \"Datei\""`,
    `  files[other] = "{n}\nDateien"`,
  ]
}

test "a reworded string is stale, with a draft if it's close" {
  expect printed(save() + [fact(stamp(4), :reword(version(2, [`Save {x}`])), [stamp(1)])]).lines()
    == [
      `catalog de: 0 of 1 string`,
      `stale de:`,
      `  save v2 "Save {x}"`,
      `    was v1 "Save" = "Speichern"`,
      `    draft 1: "Speichern" (71% match with "Save"; its placeholders don't match)`,
    ]
}

test "a removed string's translation is stale, and is offered for a new string" {
  facts = save() + [fact(stamp(4), :remove)] + string_facts(stamp(5), "keep", "Save", none)
  expect printed(facts) == """
    catalog de: 0 of 1 string
    stale de:
      save was removed
        was v1 "Save" = "Speichern"
    untranslated de:
      keep v1 "Save"
        draft 1: "Speichern" (100% match with "Save")
    """
}

test "another wording competes if it was made apart, and otherwise awaits review" {
  other = in_german(version(1, ["Save"]), ["Sichern"])
  reviewed = save()[..2] + [fact(stamp(3), save()[2].change, [stamp(2)])]
  expect printed(reviewed + [fact(stamp(2, "bo"), :translate(other))]) == """
    catalog de: 1 of 1 string
      save = "Speichern"
    competing de:
      save v1 "Save"
        "Speichern" by dev: ships
        "Sichern" by bo: not approved
    """
  expect printed(reviewed + [fact(stamp(4, "bo"), :translate(other), [stamp(3)])]) == """
    catalog de: 1 of 1 string
      save = "Speichern"
    awaiting review de:
      save v1 "Save"
        "Sichern" by bo: not approved
    """
}

test "developers' edits that lost to another's are listed" {
  facts = string_facts(stamp(1), "save", "Save", none)
    + [
      fact(stamp(2), :reword(version(2, ["Keep"])), [stamp(1)]),
      fact(stamp(3), :rename("keep"), [stamp(1)]),
      fact(stamp(2, "eve"), :reword(version(2, ["Store"])), [stamp(1)]),
      fact(stamp(3, "eve"), :rename("store"), [stamp(1)]),
    ]
    + string_facts(stamp(1, "fay"), "store", "Shop", none)
  expect printed(facts) == """
    competing sources:
      store v2 "Store"
        also worded v2 "Keep"
        also renamed keep
      store~fay.1 v1 "Shop"
        left out, since another string is store
    catalog de: 0 of 1 string
    untranslated de:
      store v2 "Store"
    """
}

test "a draft whose approval lost to a later one isn't called unapproved" {
  other = in_german(version(1, ["Save"]), ["Sichern"])
  facts = save() + [
    fact(stamp(2, "bo"), :translate(other)),
    fact(stamp(4, "bo"), :approve(other), [stamp(2, "bo")]),
    fact(stamp(5), :reword(version(2, ["Save as"])), [stamp(1)]),
  ]
  expect printed(facts) == """
    catalog de: 0 of 1 string
    stale de:
      save v2 "Save as"
        was v1 "Save" = "Sichern"
        draft 1: "Sichern" (76% match with "Save")
        draft 2: "Speichern" (76% match with "Save"; approved earlier)
    """
}
