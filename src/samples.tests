// Facts written by hand, for the tests of the rules that read them.
import ./facts { Change, Fact }
import ./wording { Language, SourceForms, Stamp, Version, Wording }

pub const german = Language { code: "de", plural_forms: ["one", "other"] }

pub fn stamp(time: Int, author: Str = "dev") -> Stamp { Stamp { time, author } }

// A version of the string that dev added at time 1.
pub fn version(number: Int, forms: SourceForms) -> Version {
  Version { string: stamp(1), number, forms }
}

pub fn in_german(source: Version, forms: List<Text>) -> Wording {
  Wording { source, language: "de", forms }
}

// A fact about that string.
pub fn fact(at: Stamp, change: Change, replaces: List<Stamp> = []) -> Frozen<Fact> {
  Frozen.of(Fact { stamp: at, sequence: 0, string: stamp(1), change, replaces })
}
