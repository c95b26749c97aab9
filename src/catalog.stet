// The translations that a release ships in one language.
import ./facts { Fact }
import ./history { is_removed }
import ./project { Project, got_key_at, histories_have_distinct_stamps, named_at }
import ./replica { Replica, stamps_are_distinct }
import ./shipping {
  adds_only_late_work, is_late, late_work_is_passed_over, is_safe_to_ship, shipped, should_ship,
}
import ./wording { Language, Stamp, StringId, Wording }

pub data Entry { key: Text, string: StringId, wording: Wording }

// What a catalog should have, going by the facts alone.
pub spec fn belongs(entry: Entry, project: Project, language: Language) -> Bool {
  project.gives_key_to(entry.key, entry.string)
    and should_ship(entry.wording, project.history(entry.string), language)
}

// So no key comes twice.
spec fn is_in_key_order(entries: [Entry]) -> Bool {
  every j in 0..entries.size {
    every i in 0..j { entries[i].key < entries[j].key }
  }
}

pub fn catalog(project: Project, language: Language) -> List<Entry> {
  claim every entry in result {
    is_safe_to_ship(entry.wording, project.history(entry.string), language)
      and not is_removed(project.history(entry.string))
      and named_at(project.history(entry.string), entry.key) is not none
  }

  claim every entry in result { entry_for(project, entry.key, language) == entry }

  // Nothing that could ship is left out. No other key has a holder.
  claim every key, _ in project.ever_named {
    if entry_for(project, key, language) is some(entry) { result.has(entry) }
  }

  claim if project.has_distinct_stamps() {
    every entry: Entry { result.has(entry) == belongs(entry, project, language) }
  }

  claim is_in_key_order(result)

  keys = project.ever_named.keys().sorted()

  prove if project.has_distinct_stamps() {
    every entry: Entry {
      if belongs(entry, project, language) { project.ever_named.has(entry.key) }
    }
  }

  proof entries_keep_order(keys, key => entry_for(project, key, language))
  keys.filter_map(key => entry_for(project, key, language))
}

fn entry_for(project: Project, key: Str, language: Language) -> Entry? {
  claim if project.holder(key) is some(string)
      and shipped(project.history(string), language) is some(wording) {
    result is some(entry)
      and entry.key == key
      and entry.string == string
      and entry.wording == wording
  } else {
    result is none
  }

  claim if project.has_distinct_stamps() {
    every entry: Entry {
      (result == entry) == (entry.key == key and belongs(entry, project, language))
    }
  }

  proof if project.has_distinct_stamps() { histories_have_distinct_stamps(project) }
  string = try project.holder(key)
  Entry { key, string, wording: try shipped(project.history(string), language) }
}

// However many translations and approvals of other versions a node receives, for any strings and
// with any stamps, each key stays with its string and the catalog stays as it is.
pub proof fn late_work_changes_no_catalog(before: Replica, after: Replica, language: Language) {
  require every fact: Frozen<Fact> { not before.holds(fact) or after.holds(fact) }
  require every fact: Frozen<Fact> {
    if after.holds(fact) and not before.holds(fact) {
      is_late(fact.value, before.project.history(fact.string))
    }
  }

  claim every key: Text { after.project.holder(key) == before.project.holder(key) }
  claim catalog(after.project, language) == catalog(before.project, language)

  stamps_are_distinct(before)
  stamps_are_distinct(after)
  late_work_changes_no_entry(before.project, after.project, language)
  same_members_sorted(
    catalog(after.project, language),
    catalog(before.project, language),
    (a, b) => a.key < b.key,
  )
}

// Two nodes with the same facts give each key to the same string, and have the same catalog,
// whatever order the facts came in.
pub proof fn same_facts_give_the_same_catalog(a: Replica, b: Replica, language: Language) {
  require every fact: Frozen<Fact> { a.holds(fact) == b.holds(fact) }

  claim every key: Text { a.project.holder(key) == b.project.holder(key) }
  claim catalog(a.project, language) == catalog(b.project, language)

  late_work_changes_no_catalog(b, a, language)
}

proof fn late_work_changes_no_entry(before: Project, after: Project, language: Language) {
  require every fact: Frozen<Fact> { not before.has(fact) or after.has(fact) }
  require every fact: Frozen<Fact> {
    if after.has(fact) and not before.has(fact) { is_late(fact.value, before.history(fact.string)) }
  }

  claim every key: Text {
    every string: StringId {
      after.gives_key_to(key, string) == before.gives_key_to(key, string)
    }
  }

  claim every entry: Entry {
    belongs(entry, after, language) == belongs(entry, before, language)
  }

  prove every string: StringId {
    adds_only_late_work(before.history(string), after.history(string))
  }

  prove every string: StringId {
    every key: Text {
      every named: Stamp {
        got_key_at(after.history(string), key, named)
          == got_key_at(before.history(string), key, named)
      }
    }
  }

  prove every string: StringId {
    every wording: Wording {
      should_ship(wording, after.history(string), language)
        == should_ship(wording, before.history(string), language)
    }
  } by {
    late_work_is_passed_over(before.history(string), after.history(string), language)
  }
}

proof fn entries_keep_order(keys: [Text], entry_of: fn(Text) -> Entry?) {
  require every j in 0..keys.size {
    every i in 0..j { keys[i] < keys[j] }
  }

  require every key in keys {
    if entry_of(key) is some(entry) { entry.key == key }
  }

  claim is_in_key_order(keys.filter_map(entry_of))

  if keys.size > 0 { entries_keep_order(keys[..keys.size - 1], entry_of) }
}
