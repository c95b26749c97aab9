// The translations that a release ships in one language.
import ./history { is_removed }
import ./project { Project, histories_have_distinct_stamps, named_at }
import ./shipping { is_safe_to_ship, shipped, should_ship }
import ./wording { Language, StringId, Wording }

pub data Entry { key: Text, string: StringId, wording: Wording }

// What a catalog should have, going by the facts alone.
pub spec fn belongs(entry: Entry, project: Project, language: Language) -> Bool {
  project.gives_key_to(entry.key, entry.string)
    and should_ship(entry.wording, project.history(entry.string), language)
}

// So no key comes twice.
spec fn is_in_key_order(entries: [Entry]) -> Bool {
  every j in 0..entries.size {
    every i in 0..j { entries[i].key < entries[j].key }
  }
}

pub fn catalog(project: Project, language: Language) -> List<Entry> {
  claim every entry in result {
    is_safe_to_ship(entry.wording, project.history(entry.string), language)
      and not is_removed(project.history(entry.string))
      and named_at(project.history(entry.string), entry.key) is not none
  }

  claim every entry in result { entry_for(project, entry.key, language) == entry }

  // Nothing that could ship is left out. No other key has a holder.
  claim every key, _ in project.ever_named {
    if entry_for(project, key, language) is some(entry) { result.has(entry) }
  }

  claim if project.has_distinct_stamps() {
    every entry: Entry { result.has(entry) == belongs(entry, project, language) }
  }

  claim is_in_key_order(result)

  keys = project.ever_named.keys().sorted()

  proof entries_keep_order(keys, key => entry_for(project, key, language))
  keys.filter_map(key => entry_for(project, key, language))
}

fn entry_for(project: Project, key: Str, language: Language) -> Entry? {
  claim if project.holder(key) is some(string)
      and shipped(project.history(string), language) is some(wording) {
    result is some(entry)
      and entry.key == key
      and entry.string == string
      and entry.wording == wording
  } else {
    result is none
  }

  claim if project.has_distinct_stamps() {
    every entry: Entry {
      (result == entry) == (entry.key == key and belongs(entry, project, language))
    }
  }

  proof if project.has_distinct_stamps() { histories_have_distinct_stamps(project) }
  string = try project.holder(key)
  Entry { key, string, wording: try shipped(project.history(string), language) }
}

proof fn entries_keep_order(keys: [Text], entry_of: fn(Text) -> Entry?) {
  require every j in 0..keys.size {
    every i in 0..j { keys[i] < keys[j] }
  }

  require every key in keys {
    if entry_of(key) is some(entry) { entry.key == key }
  }

  claim is_in_key_order(keys.filter_map(entry_of))

  if keys.size > 0 { entries_keep_order(keys[..keys.size - 1], entry_of) }
}
