// Prints a release: each language's catalog, and the entries that still need someone's attention.
import json
import ./catalog { Entry, catalog }
import ./drafts { Draft, Memory, translated_sources }
import ./history { History, is_removed, open_keys, open_sources, source_of }
import ./offers { Offer }
import ./project { Label, Project }
import ./shipping { Review, approved, open_wordings, review_of }
import ./wording { Language, Misfit, Version, Wording, misfit }

// `offers` has the drafts that `text` lists.
pub data Release { text: Text, offers: List<Offer> }

pub fn release(project: Project, languages: [Language]) -> Release {
  labels = project.labels()
  var offers = List<Offer>()
  var text =
    section("competing sources", labels.flat_map(label => source_conflicts(project, label)))
  keyed = labels.filter(label => label.holds_key())
  for language in languages {
    entries = catalog(project, language)
    text.add(
      "catalog {language.code}: {entries.size.with_commas()} of {keyed.size.with_noun("string", "strings")}\n"
    )
    text.add(indented(entries.flat_map(entry => catalog_lines(entry, language))))
    text.add(open_work(project, keyed, language, edit offers))
  }

  Release { text, offers }
}

fn catalog_lines(entry: Entry, language: Language) -> List<Text> {
  forms = entry.wording.forms
  if entry.wording.source.forms.size == 1 { return ["{entry.key} = {json.quote(forms[0])}"] }
  List.filled_by(
    forms.size,
    i => "{entry.key}[{language.plural_forms[i]}] = {json.quote(forms[i])}",
  )
}

fn source_conflicts(project: Project, label: Label) -> List<Text> {
  history = project.history(label.string)
  var conflicts = List<Text>()
  if not label.holds_key() {
    conflicts.push("  left out, since another string is {label.key}")
  }

  for source in open_sources(history)[1..] { conflicts.push("  also worded {described(source)}") }
  for key in open_keys(history)[1..] { conflicts.push("  also renamed {key}") }
  if conflicts.is_empty() { return [] }
  ["{label.text} {described(source_of(history))}"] + conflicts
}

fn open_work(
  project: Project,
  labels: [Label],
  language: Language,
  edit offers: List<Offer>,
) -> Text {
  memory = Memory(project, language)
  var stale = List<Text>(), competing = List<Text>()
  var unreviewed = List<Text>(), untranslated = List<Text>()
  for label in labels {
    history = project.history(label.string)
    source = source_of(history)
    heading: List<Text> = ["{label.text} {described(source)}"]
    open = open_wordings(history, source, language)
    candidates = open.map(wording => "  {candidate(wording, history, language)}")
    if open.size > 1 {
      competing.append(heading + candidates)
    } else if open.size == 1 {
      if approved(history, source, language) != open[0] { unreviewed.append(heading + candidates) }
    } else {
      earlier = earlier_work(history, language)
      edit list = if earlier.is_empty() { untranslated } else { stale }
      drafts = memory.drafts_for(source)
      list.append(heading + earlier + draft_lines(drafts, source, language))
      offers.push(Offer { source, language: language.code, drafts })
    }
  }

  section("stale {language.code}", stale + removed_work(project, language))
    + section("competing {language.code}", competing)
    + section("awaiting review {language.code}", unreviewed)
    + section("untranslated {language.code}", untranslated)
}

fn candidate(wording: Wording, history: History, language: Language) -> Text {
  authors = history
    .filter(fact => fact.change.written() is some(written) and written == wording)
    .map(fact => copy fact.stamp.author)
  status = caveat(review_of(wording, history, language)) else "ships"
  "{quoted(wording.forms)} by {Set.of(authors).into_list().sorted().join(", ")}: {status}"
}

table caveat(review: Review) -> Str? {
  :approved_last    => none
  :approved_earlier => "approved earlier"
  :not_approved     => "not approved"
}

// The translation of the newest version that has one.
fn earlier_work(history: History, language: Language) -> List<Text> {
  sources = translated_sources(history, language)
  source = sources.last() else return []
  wordings: List<Wording> = match approved(history, source, language) {
    some(wording) => [wording]
    none => open_wordings(history, source, language)
  }

  wordings.map(wording => "  was {described(source)} = {quoted(wording.forms)}")
}

fn removed_work(project: Project, language: Language) -> List<Text> {
  project.histories
    .filter_map((string, history) => {
      if is_removed(history) { (copy open_keys(history)[0], copy string) } else { none }
    })
    .sorted()
    .flat_map(((key, string)) => {
      earlier = earlier_work(project.history(string), language)
      if earlier.is_empty() { earlier } else { ["{key} was removed"] + earlier }
    })
}

fn draft_lines(offered: [Draft], source: Version, language: Language) -> List<Text> {
  List.filled_by(offered.size, i => {
    Draft { wording, closeness, review } = offered[i]
    var line = "  draft {i + 1}: {quoted(wording.forms)}"
    line.add(" ({closeness}% match with {quoted(wording.source.forms)}")
    if caveat(review) is some(status) { line.add("; {status}") }
    if misfit(wording.forms, source, language) is some(reason) {
      line.add("; {misfit_text(reason)}")
    }

    line + ")"
  })
}

pub fn misfit_text(reason: Misfit) -> Text {
  match reason {
    :form_count(needed) => "it needs {needed.with_noun("form", "forms")}"
    :blank_form => "a form is blank"
    :other_placeholders => "its placeholders don't match"
    :outer_line_breaks => "its outer line breaks don't match"
    :reserved_character => "a form has U+0000 or U+0004"
  }
}

fn described(source: Version) -> Text { "v{source.number} {quoted(source.forms)}" }

fn quoted(forms: [Text]) -> Text { forms.map(form => json.quote(form)).join(" ") }

fn section(title: Str, lines: [Text]) -> Text {
  if lines.is_empty() { "" } else { "{title}:\n{indented(lines)}" }
}

fn indented(lines: [Text]) -> Text { lines.map(line => "  {line}\n").join("") }
