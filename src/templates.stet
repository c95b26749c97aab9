// The edits that bring a node's strings into line with a template.
import ./edits { Request }
import ./history { source_of }
import ./po { Entry }
import ./project { Label, Project }

// What becomes of the strings whose keys a template lacks. `renames` goes by the new key, and the
// lists are in key order.
pub data Pruning {
  // Each of these alone shares its text with several new keys. It's removed before they're added,
  // or a repeat after lost power might find just one of them new, and take that for a rename.
  splits: List<Label> = [],
  renames: Map<Text, Label> = Map(),
  removals: List<Label> = [],
}

pub fn pruning(project: Project, entries: [Entry]) -> Pruning {
  keys = Set.of(entries.map(entry => entry.key[..]))
  lacking = project.labels().filter(label => not keys.has(label.key))
  lacking_by_text = lacking.group_by(label => source_of(project.history(label.string)).forms)
  new = entries.filter(entry => project.holder(entry.key) is none)

  var renames = Map<Text, Label>(), split = Set<Label>()
  for text, sharing in new.group_by(entry => copy entry.source) {
    some([label]) = lacking_by_text.get(text) else continue
    if sharing is [entry] { renames[entry.key] = label } else { split.add(label) }
  }

  renamed = Set.of(renames.values())
  Pruning {
    splits: lacking.filter(label => split.has(label)),
    renames,
    removals: lacking.filter(label => not split.has(label) and not renamed.has(label)),
  }
}

// Returns none if the entry is unchanged.
pub fn request_for(project: Project, entry: Entry, planned: Pruning) -> Request? {
  if project.holder(entry.key) is some(string) {
    if source_of(project.history(string)).forms == entry.source { return none }
    return :change(entry.key, :reword(entry.source))
  }

  match planned.renames.get(entry.key) {
    some(label) => :change(project.label_now(label), :rename(entry.key))
    none => :add(entry.key, entry.source)
  }
}
