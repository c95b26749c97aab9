// The drafts that releases have printed, which is what a draft's number refers to. Ranking them
// again wouldn't do, since any edit or message may have changed their order.
import ./drafts { Draft }
import ./network { NodeId }
import ./wording { Language, Version }

// What a release offers for one source, in one language. Draft 1 comes first.
pub data Offer { source: Version, language: Text, drafts: List<Draft> }

pub type Offers {
  // For each source and language, what each node printed last. The latest of those comes last.
  printed: Map<(Version, Text), List<(NodeId, List<Draft>)>> = Map(),
}

pub fn Offers.new() -> Offers { Offers {} }

pub fn Offers.record(edit self, node: NodeId, offer: Offer) {
  if offer.drafts.is_empty() { return }
  edit lists = @printed.get_or_insert((offer.source, offer.language), [])
  lists.retain(((printer, _)) => printer != node)
  lists.push((node, offer.drafts))
}

// A node goes by its own list, or by the latest from another node if it has printed none.
pub fn Offers.draft(
  self,
  node: NodeId,
  source: Version,
  language: Language,
  number: Size,
) -> Draft? {
  lists = try @printed.get((source, language.code))
  at = lists.find_where(((printer, _)) => printer == node) else lists.size - 1
  lists[at].1.get(number - 1)
}
