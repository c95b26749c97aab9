// The release that the plain model prints.
import ./forms { are_like, break_like }
import ./nodes { Event, Language, Model, described, forms_needed, keys, languages, names, quoted }

pub fn release_lines(model: Model, node: Int) -> List<Text> {
  var lines = List<Text>()
  for label, string in model.labels(node) {
    var losers = List<Text>()
    key = model.key(node, string)
    if label != key { losers.push("    left out, since another string is {key}") }
    for i in reverse model.unseen_by_each_other(model.about(node, string, [:add, :reword])) {
      version = described(model.events[i])
      if version != described(model.last(node, string, [:add, :reword])) {
        losers.push_unique("    also worded {version}")
      }
    }

    for i in reverse model.unseen_by_each_other(model.about(node, string, [:add, :rename])) {
      if model.events[i].key != key { losers.push_unique("    also renamed {model.events[i].key}") }
    }

    if losers.is_empty() { continue }
    lines.push_unique("competing sources:")
    lines.append(["  {label} {described(model.last(node, string, [:add, :reword]))}"] + losers)
  }

  lines
    + languages.flat_map(language => model.catalog(node, language) + model.lists(node, language))
}

fn Model.catalog(self, node: Int, language: Language) -> List<Text> {
  var lines = List<Text>(), strings = 0, entries = 0
  for key in keys {
    current = @last(node, @holder(node, key) else continue, [:add, :reword])
    strings += 1
    forms = @winner(node, current, language) else continue
    entries += 1
    for i, form in forms {
      name = if current.source.size == 2 { "{key}[{language.plural_forms[i]}]" } else { "{key}" }
      lines.push("  {name} = {quoted([form])}")
    }
  }

  ["catalog {language.code}: {entries} of {strings} string{if strings == 1 { "" } else { "s" }}"]
    + lines
}

fn Model.lists(self, node: Int, language: Language) -> List<Text> {
  var lists = Map<Text, List<Text>>()
  for key in keys {
    string = @holder(node, key) else continue
    current = @last(node, string, [:add, :reword])
    open = @open(node, current, language)
    var lines: List<Text> = ["  {key} {described(current)}"], title = ""
    if @answers(node, current, language, [:translate]).is_empty() {
      earlier = @earlier_lines(node, string, language)
      title = if earlier.is_empty() { "untranslated" } else { "stale" }
      lines.append(earlier + @draft_lines(node, current, language))
    } else {
      if open.all(forms => @winner(node, current, language) == forms) { continue }
      title = if open.size == 1 { "awaiting review" } else { "competing" }
      lines.append(open.map(forms => @wording_line(node, current, language, forms)))
    }

    lists.get_or_insert(title, []).append(lines)
  }

  for string in @all(node, :add).sorted_by(i => @key(node, i)) {
    earlier = @earlier_lines(node, string, language)
    if @is_removed(node, string) and not earlier.is_empty() {
      lists.get_or_insert("stale", []).append(["  {@key(node, string)} was removed"] + earlier)
    }
  }

  var lines = List<Text>()
  for title in ["stale", "competing", "awaiting review", "untranslated"] {
    if lists.get(title) is some(list) { lines.append(["{title} {language.code}:"] + list) }
  }

  lines
}

fn Model.wording_line(self, node: Int, current: Event, language: Language, forms: [Text]) -> Text {
  same = @answers(node, current, language, [:translate, :approve])
    .map(i => copy @events[i])
    .filter(event => event.forms == forms)
  authors = names.filter(
    name => same.any(event => event.verb == :translate and names[event.order.1] == name)
  )
  var status = "not approved"
  if same.any(event => event.verb == :approve) { status = "approved earlier" }
  if @winner(node, current, language) == forms { status = "ships" }
  "    {quoted(forms)} by {authors.join(", ")}: {status}"
}

fn Model.earlier_lines(self, node: Int, string: Int, language: Language) -> List<Text> {
  written = @about(node, string, [:translate])
    .map(i => copy @events[i])
    .filter(event => event.language == language.code)
  newest = written.max_by(event => (event.number, event.source[..])) else return []
  var wordings = @open(node, newest, language)
  if @winner(node, newest, language) is some(forms) { wordings = [forms] }
  wordings.map(forms => "    was {described(newest)} = {quoted(forms)}")
}

fn Model.draft_lines(self, node: Int, current: Event, language: Language) -> List<Text> {
  var lines = List<Text>()
  for i, offer in @drafts(node, current, language) {
    var notes: List<Text> = ["{offer.closeness}% match with {quoted(offer.from.source)}"]
    if not offer.is_approved { notes.push("not approved") }
    if offer.is_approved and not offer.is_winner { notes.push("approved earlier") }
    needed = forms_needed(current.source, language)
    if offer.from.forms.size != needed {
      notes.push("it needs {needed} form{if needed == 1 { "" } else { "s" }}")
    } else if not are_like(offer.from.forms, current.source[0]) {
      notes.push("its placeholders don't match")
    } else if not break_like(offer.from.forms, current.source[0]) {
      notes.push("its outer line breaks don't match")
    }

    lines.push("    draft {i + 1}: {quoted(offer.from.forms)} ({notes.join("; ")})")
  }

  lines
}
