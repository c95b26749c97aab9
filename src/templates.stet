// The edits that bring a node's strings into line with a template.
import ./edits { Request }
import ./po { Entry }
import ./project { Label, Project }
import ./report { source_of }

// What becomes of the strings whose keys a template lacks. `renames` goes by the new key, and
// `removals` is in key order.
pub data Pruning { renames: Map<Text, Label> = Map(), removals: List<Label> = [] }

pub fn pruning(project: Project, entries: [Entry]) -> Pruning {
  keys = Set.of(entries.map(entry => entry.key[..]))
  lacking = project.labels().filter(label => not keys.has(label.key))
  lacking_by_text = lacking.group_by(label => source_of(project.history(label.string)).forms)
  new = entries.filter(entry => project.holder(entry.key) is none)

  var renames = Map<Text, Label>()
  for text, sharing in new.group_by(entry => copy entry.source) {
    if sharing is [entry] and lacking_by_text.get(text) is some([label]) {
      renames[entry.key] = label
    }
  }

  renamed = Set.of(renames.values())
  Pruning { renames, removals: lacking.filter(label => not renamed.has(label)) }
}

// Returns none if the entry is unchanged.
pub fn request_for(project: Project, entry: Entry, planned: Pruning) -> Request? {
  if project.holder(entry.key) is some(string) {
    if source_of(project.history(string)).forms == entry.source { return none }
    return :change(entry.key, :reword(entry.source))
  }

  match planned.renames.get(entry.key) {
    some(label) => :change(project.label_now(label), :rename(entry.key))
    none => :add(entry.key, entry.source)
  }
}
