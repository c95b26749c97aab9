// What the facts about one string add up to. No answer here depends on the order of the facts,
// which is why nodes agree once they've received the same ones.
import ./facts { Fact, Topic }
import ./wording { Version }

// Every fact that a node has about one string. The facts are shared, and not copied.
pub type History = [Frozen<Fact>]

pub spec fn has_distinct_stamps(history: History) -> Bool {
  every a in history {
    every b in history { a.stamp != b.stamp or a == b }
  }
}

// A removal is final, and wins over any edit that was made at the same time.
pub fn is_removed(history: History) -> Bool {
  claim result == any fact in history { fact.change is :remove }

  history.any(fact => fact.change is :remove)
}

// No rewording has a later stamp than the one that gave the string this version.
pub spec fn is_current(history: History, source: Version) -> Bool {
  any fact in history {
    fact.change.version() == source
      and every other in history { other.change.version() is none or other.stamp <= fact.stamp }
  }
}

pub fn current_source(history: History) -> Version? {
  claim if result is some(source) { is_current(history, source) }
  claim (result is none) == every fact in history { fact.change.version() is none }

  // No add or rewording is overlooked. The other claims read facts by `Change.version`, as the code
  // does, so they'd miss a slip there.
  claim every fact in history {
    fact.change is not (:add(_, _) | :reword(_)) or any last in history {
      fact.stamp <= last.stamp
        and last.change is (:add(_, source) | :reword(source))
        and result == source
    }
  }

  (try latest(history, :source)).change.version()
}

// The current source of a string that the node is known to have.
pub fn source_of(history: History) -> Version {
  current_source(history) else panic("a string is added before anything else about it")
}

spec fn is_other_version(version: Version, history: History, number: Int) -> Bool {
  version.number == number
    and current_source(history) != version
    and any fact in history { fact.change.version() == version }
}

// The version with this number, if there's just one apart from the current source.
pub fn other_version(history: History, number: Int) -> Version? {
  claim every version: Version {
    (result == version)
      == (is_other_version(version, history, number) and every rival: Version {
        not is_other_version(rival, history, number) or rival == version
      })
  }

  current = current_source(history)
  numbered = history
    .filter_map(fact => copy fact.change.version())
    .filter(version => version.number == number and current != version)
  first = try numbered.first()
  if numbered.all(version => version == first) { first } else { none }
}

pub fn latest(history: History, topic: Topic) -> Frozen<Fact>? {
  claim (result is none) == every fact in history { not fact.change.is_about(topic) }
  claim if result is some(found) {
    history.has(found) and found.change.is_about(topic) and every other in history {
      not other.change.is_about(topic) or other.stamp <= found.stamp
    }
  }

  history.filter(fact => fact.change.is_about(topic)).max_by(fact => fact.stamp)
}

// The edits on a topic that no other has replaced, the latest first. There are several only if
// their authors hadn't received each other's.
pub fn open_edits(history: History, topic: Topic) -> List<Frozen<Fact>> {
  var edits = history.filter(fact => fact.change.is_about(topic))
  replaced = Set.of(edits.flat_map(fact => fact.replaces))
  edits.retain(fact => not replaced.has(fact.stamp))
  edits.sort_with((a, b) => a.stamp > b.stamp)
  edits
}

// The current source, and then any that compete with it.
pub fn open_sources(history: History) -> List<Version> {
  Set.of(open_edits(history, :source).filter_map(fact => copy fact.change.version())).into_list()
}

// The current key, and then any that compete with it.
pub fn open_keys(history: History) -> List<Text> {
  Set.of(open_edits(history, :key).filter_map(fact => copy fact.change.key())).into_list()
}
