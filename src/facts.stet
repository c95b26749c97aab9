// Nodes share facts. Each records one edit, and is never changed or deleted, so two nodes merge by
// keeping all the facts that either has.
import bytes { Bytes }
import ./wording { Stamp, StringId, Version, Wording }

pub type Change =
  | add(key: Text, first: Version)
  | reword(Version)
  | rename(key: Text)
  | remove
  | translate(Wording)
  | approve(Wording)
  | keep(Wording)  // Forms from another version, which count as written and approved for this one.

pub data Fact {
  stamp: Stamp,
  sequence: Size,  // How many facts its author had made before it.
  string: StringId,
  change: Change,
  // The open edits on the same topic that it settles. Any others compete with it.
  replaces: List<Stamp>,
}

pub Fact is Bytes

// An aspect of a string that people can disagree about.
pub type Topic = source | key | translation(source: Version, language: Text)

pub fn Change.version(self) -> read Version? {
  match self {
    :add(_, version) | :reword(version) => version
    :rename(_) | :remove | :translate(_) | :approve(_) | :keep(_) => none
  }
}

pub fn Change.key(self) -> Str? {
  match self {
    :add(key, _) | :rename(key) => key
    :reword(_) | :remove | :translate(_) | :approve(_) | :keep(_) => none
  }
}

pub fn Change.wording(self) -> read Wording? {
  match self {
    :translate(wording) | :approve(wording) | :keep(wording) => wording
    :add(_, _) | :reword(_) | :rename(_) | :remove => none
  }
}

pub fn Change.written(self) -> read Wording? {
  if self is :translate(wording) | :keep(wording) { wording } else { none }
}

pub fn Change.approved(self) -> read Wording? {
  if self is :approve(wording) | :keep(wording) { wording } else { none }
}

pub fn Change.is_about(self, topic: Topic) -> Bool {
  match topic {
    :source => @version() is not none
    :key => @key() is not none
    :translation(source, language) =>
      @wording() is some(wording) and wording.language == language and wording.source == source
  }
}
