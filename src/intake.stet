// Takes a PO file's entries into a node, one edit at a time.
import ./edits { Refusal, Request }
import ./network { Network, NodeId }
import ./po { Entry }
import ./templates { Pruning }

pub type Purpose = template(prunes: Bool)

pub type Outcome = added | reworded | renamed | removed | unchanged | refused

// What has become of the entries so far. Each refusal comes with its key.
pub data Receipt { outcomes: List<Outcome> = [], refusals: List<(Text, Refusal)> = [] }

// Fails if the node is down or loses power. The edits that it had made by then stay.
pub fn take_in(
  edit net: Network,
  id: NodeId,
  purpose: Purpose,
  entries: [Entry],
  edit receipt: Receipt,
) {
  _ = net.node(id)  // Even a file that makes no edit needs the node to be up.
  match purpose {
    :template(prunes) => take_template(edit net, id, entries, prunes, edit receipt)
  }
}

fn take_template(
  edit net: Network,
  id: NodeId,
  entries: [Entry],
  prunes: Bool,
  edit receipt: Receipt,
) {
  planned = if prunes {
    templates.pruning(net.node(id).replica.project, entries)
  } else {
    Pruning {}
  }

  for entry in entries {
    match templates.request_for(net.node(id).replica.project, entry, planned) {
      some(request) => attempt(edit net, id, entry.key, request, edit receipt)
      none => receipt.outcomes.push(:unchanged)
    }
  }

  for lacking in planned.removals {
    label = net.node(id).replica.project.label_now(lacking)
    attempt(edit net, id, label, :change(label, :remove), edit receipt)
  }
}

fn attempt(edit net: Network, id: NodeId, key: Str, request: Request, edit receipt: Receipt) {
  fact = net.perform(id, request) catch Refusal(refusal) {
    receipt.refusals.push((key, refusal))
    return receipt.outcomes.push(:refused)
  }

  receipt.outcomes.push(match fact.change {
    :add(_, _) => :added
    :reword(_) => :reworded
    :rename(_) => :renamed
    :remove => :removed
    :translate(_) | :approve(_) => panic("a template ignores translations")
  })
}

pub fn Receipt.counts_text(self, purpose: Purpose) -> Text {
  match purpose {
    :template(_) =>
      "template: {@counts([:added, :reworded, :renamed, :removed, :unchanged, :refused])}"
  }
}

fn Receipt.counts(self, listed: [Outcome]) -> Text {
  listed.map(kind => "{@outcomes.count(outcome => outcome == kind)} {kind.name}").join(", ")
}
