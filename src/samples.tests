// Facts written by hand, for the tests of the rules that read them.
import ./facts { Change, Fact }
import ./project { Project }
import ./wording { Language, SourceForms, Stamp, Version, Wording }

pub const german = Language { code: "de", plural_forms: ["one", "other"] }

pub fn stamp(time: Int, author: Str = "dev") -> Stamp { Stamp { time, author } }

// A version of the string that dev added at time 1.
pub fn version(number: Int, forms: SourceForms) -> Version {
  Version { string: stamp(1), number, forms }
}

pub fn in_german(source: Version, forms: List<Text>) -> Wording {
  Wording { source, language: "de", forms }
}

// A fact about that string.
pub fn fact(at: Stamp, change: Change, replaces: List<Stamp> = []) -> Frozen<Fact> {
  Frozen.of(Fact { stamp: at, sequence: 0, string: stamp(1), change, replaces })
}

// The facts by which an author adds a string, and then translates and approves it if `german_text`
// is given. They take three ticks of the clock.
pub fn string_facts(at: Stamp, key: Str, text: Str, german_text: Str?) -> List<Frozen<Fact>> {
  source = Version { string: at, number: 1, forms: [text] }
  var changes: List<Change> = [:add(key, source)]
  if german_text is some(translated) {
    wording = in_german(source, [translated])
    changes.append([:translate(wording), :approve(wording)])
  }

  List.filled_by(changes.size, i => {
    made = stamp(at.time + i, at.author)
    Frozen.of(Fact { stamp: made, sequence: 0, string: at, change: changes[i], replaces: [] })
  })
}

pub fn project_of(facts: [Frozen<Fact>]) -> Project {
  var project = Project.new()
  for each in facts { project.add(each) }
  project
}
