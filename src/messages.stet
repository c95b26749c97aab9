// The words in which a run says what became of a script's line.
import ./edits { Refusal }
import ./intake { Outcome, Purpose }
import ./network { Network, Outage }
import ./report { misfit_text }

pub fn refusal_text(name: Str, refusal: Refusal) -> Text {
  "{name} refused: {reason_text(refusal)}"
}

pub fn entry_refusal_text(name: Str, key: Str, refusal: Refusal) -> Text {
  "{name} refused {key}: {reason_text(refusal)}"
}

fn reason_text(refusal: Refusal) -> Text {
  match refusal {
    :no_such_string => "it has no string with that key"
    :key_in_use => "another string has that key"
    :bad_source(:other_placeholders) =>
      "the source has a stray brace, or its two forms have different placeholders"
    :bad_source(reason) => "the source can't be used, since {misfit_text(reason)}"
    :bad_translation(reason) =>
      "the translation doesn't fit the source, since {misfit_text(reason)}"
    :no_such_draft => "no release has listed a draft with that number for the current source"
    :no_such_translation => "it has no translation of the current source with that exact wording"
    :no_matching_source => "it has no source with that key and text"
    :no_matching_translation => "it has no translation of that source with that exact wording"
    :no_single_version => "it has no single other version with that number"
  }
}

pub fn outage_text(outage: Outage) -> Text {
  match outage {
    :down(name) => "{name} is down"
    :lost_power(name) => "{name} lost power while writing, and didn't confirm the write"
  }
}

pub fn kept_text(codes: [Text]) -> Text {
  if codes.is_empty() { "nothing to keep" } else { "kept in {codes.join(", ")}" }
}

pub fn counts_text(outcomes: [Outcome], purpose: Purpose) -> Text {
  (action, listed): (Str, List<Outcome>) = match purpose {
    :template(_) => ("template", [:added, :reworded, :renamed, :removed, :unchanged, :refused])
    :translations(_) => ("import", [:new, :late, :unchanged, :skipped, :refused])
    :approvals(_) => ("review", [:approved, :late, :unchanged, :skipped, :refused])
  }

  counts = listed.map(kind => "{outcomes.count(outcome => outcome == kind)} {kind.name}")
  "{action}: {counts.join(", ")}"
}

pub fn settled_text(net: Network) -> Text {
  lost = "{net.tally.lost.with_commas()} of {net.tally.sent.with_noun("message", "messages")} lost"
  "settled at tick {net.now}: so far {lost}, {net.tally.crashes.with_noun("crash", "crashes")}\n"
}
