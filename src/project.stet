// A node's facts, arranged by string, and which string each key stands for.
import ./facts { Fact }
import ./history { History, has_distinct_stamps, is_removed, latest }
import ./wording { Stamp, StringId }

pub type Project {
  pub readonly histories: Map<StringId, List<Frozen<Fact>>> = Map(),
  // The strings that have ever had each key, so that finding a key needn't read every history.
  pub readonly ever_named: Map<Text, Set<StringId>> = Map(),
}
  claim every string, history in @histories {
    every fact in history { fact.string == string }
  }
  claim every string, history in @histories {
    every fact in history {
      if fact.change.key() is some(key) {
        @ever_named.get(key) is some(named) and named.has(string)
      }
    }
  }
  claim every key, named in @ever_named {
    every string in named {
      @histories.get(string) is some(history) and any fact in history { fact.change.key() == key }
    }
  }

pub fn Project.new() -> Project { Project {} }

pub spec fn Project.has(self, fact: Frozen<Fact>) -> Bool { @history(fact.string).has(fact) }

// No two facts share a stamp, even if they're about different strings.
pub spec fn Project.has_distinct_stamps(self) -> Bool {
  every a: Frozen<Fact> {
    every b: Frozen<Fact> {
      if @has(a) and @has(b) and a.stamp == b.stamp { a == b }
    }
  }
}

pub proof fn histories_have_distinct_stamps(project: Project) {
  require project.has_distinct_stamps()

  claim every string: StringId { has_distinct_stamps(project.history(string)) }
}

pub fn Project.add(edit self, fact: Frozen<Fact>) {
  claim every other: Frozen<Fact> { @has(other) == ((old self).has(other) or other == fact) }
  claim @history(fact.string) == (old self).history(fact.string) + [fact]
  claim every other: StringId {
    other == fact.string or @history(other) == (old self).history(other)
  }

  @histories.get_or_insert(fact.string, []).push(fact)
  if fact.change.key() is some(key) { @ever_named.get_or_insert(key, Set()).add(fact.string) }
}

pub fn Project.history(self, string: StringId) -> History {
  from self

  if @histories.get(string) is some(history) { history } else { [] }
}

// The string hasn't been removed, and its latest naming, at `named`, gave it this key.
pub spec fn got_key_at(history: History, key: Str, named: Stamp) -> Bool {
  (every fact in history { fact.change is not :remove })
    and (any fact in history { fact.stamp == named and fact.change.key() == key })
    and every other in history { other.change.key() is none or other.stamp <= named }
}

// The string has this key, and no string that has it too got it later.
pub spec fn Project.gives_key_to(self, key: Str, string: StringId) -> Bool {
  any named: Stamp {
    got_key_at(@history(string), key, named) and every rival: StringId {
      every other: Stamp {
        not got_key_at(@history(rival), key, other) or other <= named
      }
    }
  }
}

// When the string was given this key, or none if it has since been renamed or removed.
pub fn named_at(history: History, key: Str) -> Stamp? {
  claim if result is some(named) { got_key_at(history, key, named) }
  claim if has_distinct_stamps(history) {
    every named: Stamp {
      if got_key_at(history, key, named) { result == named }
    }
  }

  // No add or rename is overlooked, even after a slip in `Change.key`, which the other claims use.
  claim if result is some(named) {
    every fact in history {
      fact.change is not (:add(_, _) | :rename(_)) or fact.stamp <= named
    }
  }

  naming = try latest(history, :key)
  if naming.change.key() == key and not is_removed(history) { naming.stamp } else { none }
}

// The string that's released under this key. Developers who were apart may have given one key to
// several, and then it goes to the one that got it last.
pub fn Project.holder(self, key: Str) -> StringId? {
  claim if result is some(string) { named_at(@history(string), key) is not none }
  claim result is none or @ever_named.has(key)

  claim if @has_distinct_stamps() {
    every string: StringId { (result == string) == @gives_key_to(key, string) }
  }

  // The index misses no string.
  claim every string: StringId {
    if named_at(@history(string), key) is some(named) {
      result is some(found) and named_at(@history(found), key) is some(last) and named <= last
    }
  }

  proof if @has_distinct_stamps() { histories_have_distinct_stamps(self) }
  candidates = @named_now(key)
  candidates.max_by(string => named_at(@history(string), key) else panic("it has the key"))
}

// The strings that have this key and haven't been removed.
fn Project.named_now(self, key: Str) -> List<StringId> {
  claim every string: StringId {
    result.has(string) == (named_at(@history(string), key) is not none)
  }

  ever = @ever_named.get(key) else return []
  ever.keys().filter(string => named_at(@history(string), key) is not none)
}

// What people call a string that hasn't been removed. That's its key, unless another string holds
// the key. Then it's something like "file.open~eve.7", by which it can be renamed or removed.
pub data Label { text: Text, key: Text, string: StringId }

pub fn Label.holds_key(self) -> Bool { @text == @key }

// In the order of their keys.
pub fn Project.labels(self) -> List<Label> {
  @ever_named.keys().sorted().flat_map(key => @labels_with(key))
}

pub fn Project.find(self, label: Str) -> StringId? {
  (key, _) = label.cut('~')
  (try @labels_with(key).first_where(each => each.text == label)).string
}

// What a string that still has its key is called now, since its rivals may have given the key up.
pub fn Project.label_now(self, earlier: Label) -> Text {
  if @holder(earlier.key) == earlier.string { earlier.key } else { earlier.text }
}

fn Project.labels_with(self, key: Str) -> List<Label> {
  holder = @holder(key) else return []
  rivals = @named_now(key).filter(string => string != holder).sorted()
  [Label { text: key, key, string: holder }]
    + rivals.map(string => Label { text: "{key}~{string.author}.{string.time}", key, string })
}
