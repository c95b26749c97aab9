import ./facts { Fact }
import ./samples { fact, german, in_german, project_of, stamp, string_facts, version }

// What's offered for the second version of the string that dev added at time 1.
fn offers(facts: [Frozen<Fact>], text: Str) -> List<Text> {
  Memory(project_of(facts), german)
    .drafts_for(version(2, [text]))
    .map(draft => "{draft.wording.forms[0]} {draft.closeness}")
}

fn save() -> List<Frozen<Fact>> { string_facts(stamp(1), "save", "Save", "Speichern") }

test "an earlier translation is offered while its source is close" {
  expect offers(save(), "SAVE") == ["Speichern 100"]
  expect offers(save(), "Save as") == ["Speichern 76"]
  expect offers(save(), "Write to disk").is_empty()
  expect offers([], "Save").is_empty()
}

test "a removed string's translation is offered for another string" {
  facts = save() + [fact(stamp(4), :remove)]
  added_again = Version { string: stamp(5), number: 1, forms: ["Save"] }
  expect Memory(project_of(facts), german).drafts_for(added_again) == [
    Draft {
      wording: in_german(version(1, ["Save"]), ["Speichern"]),
      closeness: 100,
      review: :approved_last,
    },
  ]
}

test "a source's own translations, and other languages', aren't drafts" {
  project = project_of(save())
  expect Memory(project, german).drafts_for(version(1, ["Save"])).is_empty()
  expect Memory(project, Language { ..german, code: "nl" })
    .drafts_for(version(2, ["Save"]))
    .is_empty()
}

test "the best three come closest first, then the string's own, then the approved, in any order of arrival" {
  var facts = save()
    + [fact(stamp(4, "bo"), :translate(in_german(version(1, ["Save"]), ["Sichern"])))]
    + string_facts(stamp(5), "keep", "Save", "Behalten")
    + string_facts(stamp(8), "same", "Save", "Speichern")
    + string_facts(stamp(11), "all", "Save all", "Alle speichern")
  if each(false, true) { facts.reverse() }
  expect offers(facts, "Save") == ["Speichern 100", "Sichern 100", "Behalten 100"]
  expect offers(facts, "Save all") == ["Alle speichern 100", "Speichern 71", "Sichern 71"]
}

table Word | text: Str {
  open     | "open"
  file     | "file"
  files    | "files"
  the      | "the"
}

type Sentence = List<Word> where 1 <= it.size <= 4

fn plain_closeness(a: Str, b: Str) -> Int {
  in_a = plain_trigrams("  {a} ")
  in_b = plain_trigrams("  {b} ")
  200 * in_a.intersection(in_b).size / (in_a.size + in_b.size)
}

fn plain_trigrams(text: Str) -> Set<Text> {
  Set.of(List.filled_by(text.size - 2, i => copy text[i..i + 3]))
}

test "the index finds what comparing with every source would" (
  wanted: Sentence,
  known: List<Sentence>,
) {
  text = wanted.map(word => word.text).join(" ")
  var facts = List<Frozen<Fact>>(), expected = List<Int>()
  for i, sentence in known {
    source = sentence.map(word => word.text).join(" ")
    facts.append(string_facts(stamp(1 + 3 * i), "key{i}", source, "Text {i}"))
    if plain_closeness(text, source) >= 50 { expected.push(plain_closeness(text, source)) }
  }

  drafts = Memory(project_of(facts), german).drafts_for(version(2, [text]))
  expect drafts.map(draft => draft.closeness) == expected.sorted().reversed().first_items(3)
}
