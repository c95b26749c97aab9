// The two ways to carry earlier work forward to a string's current source. `adopt` makes a
// translation from a draft, and `keep` ships another version's approved wordings.
import ./edits { Refusal }
import ./history { History, other_version, source_of }
import ./network { Network, NodeId }
import ./offers { Offers }
import ./shipping { to_keep }
import ./wording { Language }

pub fn adopt(
  edit net: Network,
  id: NodeId,
  label: Str,
  language: Language,
  number: Size,
  offers: Offers,
) {
  source = source_of(history_at(net, id, label))
  draft = offers.draft(id, source, language, number) else fail Refusal.no_such_draft
  _ = net.perform(id, :change(label, :translate(language, draft.wording.forms)))
}

// Returns the codes of the languages that needed an edit. Each edit is its own write.
pub fn keep(
  edit net: Network,
  id: NodeId,
  label: Str,
  number: Size,
  languages: [Language],
) -> List<Text> {
  claim before Network.perform(_, _, request) {
    request is :change(named, :keep(_, version)) and named == label and version.number == number
  }

  history = history_at(net, id, label)
  from = other_version(history, number) else fail Refusal.no_single_version

  // Keeping in one language can't change what another needs, so they can all be chosen at once.
  needed = languages.filter(language => to_keep(history, from, language) is not none)
  for language in needed {
    _ = net.perform(id, :change(label, :keep(language, copy from)))
  }

  needed.map(language => copy language.code)
}

fn history_at(net: Network, id: NodeId, label: Str) -> History {
  project = net.node(id).replica.project
  project.history(project.find(label) else fail Refusal.no_such_string)
}
