// The translations that a release ships in one language.
import ./history { is_removed }
import ./project { Project, named_at }
import ./shipping { is_safe_to_ship, shipped }
import ./wording { Language, StringId, Wording }

pub data Entry { key: Text, string: StringId, wording: Wording }

// In the order of their keys.
pub fn catalog(project: Project, language: Language) -> List<Entry> {
  claim every entry in result {
    is_safe_to_ship(entry.wording, project.history(entry.string), language)
      and not is_removed(project.history(entry.string))
      and named_at(project.history(entry.string), entry.key) is not none
  }

  claim every entry in result { entry_for(project, entry.key, language) == entry }

  // Nothing that could ship is left out. No other key has a holder.
  claim every key, _ in project.ever_named {
    if entry_for(project, key, language) is some(entry) { result.has(entry) }
  }

  project.ever_named.keys().sorted().filter_map(key => entry_for(project, key, language))
}

fn entry_for(project: Project, key: Str, language: Language) -> Entry? {
  claim if project.holder(key) is some(string)
      and shipped(project.history(string), language) is some(wording) {
    result is some(entry)
      and entry.key == key
      and entry.string == string
      and entry.wording == wording
  } else {
    result is none
  }

  string = try project.holder(key)
  Entry { key, string, wording: try shipped(project.history(string), language) }
}
