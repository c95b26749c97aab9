// Takes a PO file's entries into a node, one edit at a time.
import ./edits { Intent, Refusal, Request }
import ./facts { Fact }
import ./history { History, current_source, is_removed }
import ./matching { Answer }
import ./network { Network, NodeId }
import ./po { Entry }
import ./project { Label }
import ./templates { Pruning }
import ./wording { Language, Version }

pub type Purpose = template(prunes: Bool) | translations(Language) | approvals(Language)

pub fn Purpose.language(self) -> read Language? {
  match self {
    :translations(language) | :approvals(language) => language
    :template(_) => none
  }
}

pub type Outcome =
  | added
  | reworded
  | renamed
  | removed
  | new
  | approved
  | late
  | unchanged
  | skipped
  | refused

// What has become of the entries so far. Each refusal comes with its key.
pub data Receipt { outcomes: List<Outcome> = [], refusals: List<(Text, Refusal)> = [] }

// A template only changes strings, an import only translates, and a review only approves.
spec fn is_called_for(request: Request, purpose: Purpose, entries: [Entry]) -> Bool {
  match purpose {
    :template(prunes) => request is :add(_, _) | :change(_, :reword(_))
      or (prunes and request is :change(_, :rename(_) | :remove))
    :translations(language) =>
      request is :entry(:translate, answer) and is_from(answer, entries, language)
    :approvals(language) =>
      request is :entry(:approve, answer) and is_from(answer, entries, language)
  }
}

spec fn is_from(answer: Answer, entries: [Entry], language: Language) -> Bool {
  answer.language == language and any entry in entries {
    not entry.is_fuzzy
      and answer.key == entry.key
      and answer.source == entry.source
      and answer.forms == entry.forms
  }
}

// Fails if the node is down or loses power. The edits that it had made by then stay.
pub fn take_in(
  edit net: Network,
  id: NodeId,
  purpose: Purpose,
  entries: [Entry],
  edit receipt: Receipt,
) {
  claim before Network.perform(_, _, request) { is_called_for(request, purpose, entries) }

  _ = net.node(id)  // Even a file that makes no edit needs the node to be up.
  match purpose {
    :template(prunes) => take_template(edit net, id, entries, prunes, edit receipt)
    :translations(language) => for entry in entries {
      take_entry(edit net, id, :translate, entry, language, edit receipt)
    }
    :approvals(language) => for entry in entries {
      take_entry(edit net, id, :approve, entry, language, edit receipt)
    }
  }
}

fn take_template(
  edit net: Network,
  id: NodeId,
  entries: [Entry],
  prunes: Bool,
  edit receipt: Receipt,
) {
  planned = if prunes {
    templates.pruning(net.node(id).replica.project, entries)
  } else {
    Pruning {}
  }

  remove_all(edit net, id, planned.splits, edit receipt)
  for entry in entries {
    match templates.request_for(net.node(id).replica.project, entry, planned) {
      some(request) => attempt(edit net, id, entry.key, request, edit receipt)
      none => receipt.outcomes.push(:unchanged)
    }
  }

  remove_all(edit net, id, planned.removals, edit receipt)
}

fn remove_all(edit net: Network, id: NodeId, labels: [Label], edit receipt: Receipt) {
  for lacking in labels {
    label = net.node(id).replica.project.label_now(lacking)
    attempt(edit net, id, label, :change(label, :remove), edit receipt)
  }
}

fn take_entry(
  edit net: Network,
  id: NodeId,
  intent: Intent,
  entry: Entry,
  language: Language,
  edit receipt: Receipt,
) {
  answer = answer_in(entry, language) else return receipt.outcomes.push(:skipped)
  project = net.node(id).replica.project
  is_unchanged = match intent {
    :translate => answer.is_imported(project)
    :approve => answer.is_last_own_approval(project)
  }

  if is_unchanged { return receipt.outcomes.push(:unchanged) }
  attempt(edit net, id, entry.key, :entry(intent, answer), edit receipt)
}

// Returns none if the entry is to be skipped.
fn answer_in(entry: Entry, language: Language) -> Answer? {
  if entry.is_fuzzy or entry.forms.all(form => form.is_empty()) { return none }
  Answer { key: entry.key, source: entry.source, language, forms: entry.forms }
}

fn attempt(edit net: Network, id: NodeId, key: Str, request: Request, edit receipt: Receipt) {
  fact = net.perform(id, request) catch Refusal(refusal) {
    receipt.refusals.push((key, refusal))
    return receipt.outcomes.push(:refused)
  }

  receipt.outcomes.push(outcome_of(fact.value, net.node(id).replica.project.history(fact.string)))
}

fn outcome_of(fact: Fact, history: History) -> Outcome {
  match fact.change {
    :add(_, _) => :added
    :reword(_) => :reworded
    :rename(_) => :renamed
    :remove => :removed
    :translate(wording) => if is_in_use(wording.source, history) { :new } else { :late }
    :approve(wording) | :keep(wording) => if is_in_use(wording.source, history) {
      :approved
    } else {
      :late
    }
  }
}

fn is_in_use(source: Version, history: History) -> Bool {
  not is_removed(history) and current_source(history) == source
}
