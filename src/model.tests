// Compares the nodes with a plain model, in which every edit remembers all the edits that its
// author had seen, and merging is a union of sets. The model calls none of the program's code.
import random
import ./catalog { catalog }
import ./drafts { Memory }
import ./driver
import ./edits { Refusal, Request }
import ./history { source_of }
import ./intake { Outcome, Purpose, Receipt }
import ./network { Conditions, Network }
import ./offers { Offers }
import ./po { Entry }
import ./po_reader
import ./project { Project }
import ./report
import ./script { Line, Script }
import ./shipping { open_wordings }
import ./wording { Language, Name, SourceForms }

const names: List<Text> = ["ann", "bo", "cy"]
const keys: List<Name> = ["a", "b", "c"]

const languages: List<Language> = [
  Language { code: "de", plural_forms: ["one", "other"] },
  Language { code: "ja", plural_forms: ["other"] },
  Language { code: "pl", plural_forms: ["one", "few", "many"] },
]

// The only placeholder in braces is {n}, and each printf one is a word. The last six can't be
// used.
const sources: List<SourceForms> = [
  ["Open file"],
  ["Quit"],
  [`Open {n}`],
  ["Open file", "Open files"],
  [`Open {n} file`, `Open {n} files`],
  [`Close {n} file`, `Close {n} files`],
  ["Open %s %d"],
  ["Open %d file", "Open %1$d files"],
  ["Open file\n"],
  ["\nOpen file", "Open files"],
  ["A file", "%d files"],
  ["A file", `{n} files`],
  [" "],
  ["Open", "\u{2060}"],
  ["Open\u{4}file"],
]

// The white space, control characters and default ignorable characters that these runs use.
const invisible: List<Char> = [' ', '\n', '\u{7}', '\u{200B}', '\u{2060}']

type Verb = add | reword | rename | remove | translate | adopt | approve

// What someone asks of their node. Each verb reads only some of the fields.
data Wish {
  verb: Verb,
  label: Text,
  key: Name = keys[0],
  source: SourceForms = sources[0],
  language: Language = languages[0],
  forms: List<Text> = [],
  draft_number: Int = 1,
}

// `string` is the position of the event that added it. `number` and `source` are its version.
data Event {
  verb: Verb,
  order: (Int, Int),
  seen: Set<Int>,
  string: Int,
  key: Text = "",
  number: Int = 0,
  source: List<Text> = [],
  language: Text = "",
  forms: List<Text> = [],
  is_kept: Bool = false,
  might_be_old: Bool = false,
}

data Model { events: List<Event> = [], known: List<Set<Int>> }

fn Model.about(self, node: Int, string: Int, verbs: [Verb]) -> List<Int> {
  @known[node].keys()
    .filter(i => @events[i].string == string and verbs.has(@events[i].verb))
    .sorted_by(i => @events[i].order)
}

fn Model.last(self, node: Int, string: Int, verbs: [Verb]) -> Event {
  @events[@about(node, string, verbs).last() else panic("it was added")]
}

// Those of every string, the earliest first.
fn Model.all(self, node: Int, verb: Verb) -> List<Int> {
  @known[node].keys().filter(i => @events[i].verb == verb).sorted_by(i => @events[i].order)
}

fn Model.key(self, node: Int, string: Int) -> Text { @last(node, string, [:add, :rename]).key }

fn Model.is_removed(self, node: Int, string: Int) -> Bool {
  not @about(node, string, [:remove]).is_empty()
}

fn Model.named(self, node: Int, key: Str) -> List<Int> {
  @all(node, :add).filter(i => not @is_removed(node, i) and @key(node, i) == key)
}

fn Model.holder(self, node: Int, key: Str) -> Int? {
  @named(node, key).max_by(i => @last(node, i, [:add, :rename]).order)
}

// What each string that hasn't been removed is called.
fn Model.labels(self, node: Int) -> Map<Text, Int> {
  var labels = Map<Text, Int>()
  for key in keys {
    holder = @holder(node, key) else continue
    labels[key] = holder
    for rival in @named(node, key) {
      (time, author) = @events[rival].order
      if rival != holder { labels["{key}~{names[author]}.{time}"] = rival }
    }
  }

  labels
}

// The events in a language that are about the same version as `version` is.
fn Model.answers(self, node: Int, version: Event, language: Language, verbs: [Verb]) -> List<Int> {
  @about(node, version.string, verbs).filter(i => {
    event = @events[i]
    event.number == version.number
      and event.source == version.source
      and event.language == language.code
  })
}

// What's kept takes no notice of what wasn't, and what might be from an old file, of anything.
fn Model.unseen_by_each_other(self, among: [Int]) -> List<Int> {
  among.filter(i => not among.any(other => {
    later = @events[other]
    later.seen.has(i) and not later.might_be_old and (@events[i].is_kept or not later.is_kept)
  }))
}

// The forms that were approved last for a version. Kept ones only count if there are no others.
fn Model.winner(self, node: Int, version: Event, language: Language) -> List<Text>? {
  approvals = @answers(node, version, language, [:approve])
  @events[approvals.last_where(i => not @events[i].is_kept) else try approvals.last()].forms
}

// The wordings of a version that nobody has seen and replaced, the latest first.
fn Model.open(self, node: Int, version: Event, language: Language) -> List<List<Text>> {
  open = @unseen_by_each_other(@answers(node, version, language, [:translate, :approve]))
  Set.of(open.reversed().map(i => copy @events[i].forms)).keys()
}

data Offer { from: Event, closeness: Int, is_winner: Bool, is_approved: Bool }

fn trigrams(source: [Text]) -> Set<Text> {
  Set.of(source.flat_map(form => {
    padded = "  {form.lower_ascii()} "
    List.filled_by(padded.size - 2, i => copy padded[i..i + 3])
  }))
}

fn Model.drafts(self, node: Int, current: Event, language: Language) -> List<Offer> {
  var offers = List<Offer>()
  wanted = trigrams(current.source)
  for i in @all(node, :translate) {
    from = @events[i]
    if from.language != language.code { continue }
    if from.string == current.string and described(from) == described(current) { continue }
    known = trigrams(from.source)
    closeness = 200 * wanted.intersection(known).size / (wanted.size + known.size)
    if closeness < 50 { continue }
    is_winner = @winner(node, from, language) == from.forms
    is_approved =
      @answers(node, from, language, [:approve]).any(at => @events[at].forms == from.forms)
    if is_winner or @open(node, from, language).has(from.forms) {
      offers.push(Offer { from, closeness, is_winner, is_approved })
    }
  }

  // Each sort keeps the order of the one before it among its ties.
  offers.sort_by(
    offer => (@events[offer.from.string].order, offer.from.source[..], offer.from.forms[..])
  )
  offers.sort_by(offer => (not offer.is_winner, not offer.is_approved, -offer.from.number))
  offers.sort_by(offer => offer.from.string != current.string)
  offers.sort_by(offer => -offer.closeness)
  var offered = Set<List<Text>>()
  offers.retain(offer => offered.add(offer.from.forms) and offered.size <= 3)
  offers
}

fn forms_needed(source: [Text], language: Language) -> Int {
  if source.size == 2 { language.plural_forms.size } else { 1 }
}

// A form's printf placeholders, each with its position.
fn numbered(form: Str) -> List<Text> {
  words = form.words().filter(word => word.starts_with("%") and word != "%%")
  if words.has("%") or 0 < form.count("$") < words.size { return [] }
  if form.has('$') { return words.map(word => copy word).sorted() }
  List.filled_by(words.size, i => "%{i + 1}${words[i][1..]}")
}

fn are_like(forms: [Text], original: Str) -> Bool {
  forms.all(form => {
    form.chars.any(c => not invisible.has(c))
      and form.count(`{n}`) == original.count(`{n}`)
      and numbered(form) == numbered(original)
  })
}

fn break_like(forms: [Text], original: Str) -> Bool {
  ["^\n", "\n^"].all(
    edge => forms.all(form => "^{form}^".count(edge) == "^{original}^".count(edge))
  )
}

fn are_usable(forms: [Text], original: Str) -> Bool {
  are_like(forms, original)
    and break_like(forms, original)
    and not forms.any(form => form.chars.any(c => Int(c) is 0 | 4))
}

fn Model.next_event(self, node: Int, verb: Verb, string: Int) -> Event {
  order = (1 + (@known[node].map(i => @events[i].order.0).max() else 0), node)
  Event { verb, order, seen: @known[node], string }
}

fn Model.record(edit self, node: Int, event: Event) {
  @known[node].add(@events.size)
  @events.push(event)
}

// Returns false if the edit is refused.
fn Model.ask(edit self, node: Int, wish: Wish) -> Bool {
  Wish { verb, label, key, source, language, draft_number, .. } = wish
  found = copy @labels(node).get(if verb == :add { key[..] } else { label[..] })
  if (verb == :add) != (found is none) { return false }
  if verb is :add | :reword and not are_usable(source, source[0]) { return false }

  string = found else @events.size
  var event = @next_event(node, verb, string)
  match verb {
    :add => event = Event { ..event, key, number: 1, source }
    :reword => {
      versions = @about(node, string, [:add, :reword])
      same = @unseen_by_each_other(versions).last_where(i => @events[i].source == source)
      highest = versions.map(i => @events[i].number).max() else panic("it was added")
      event.number = if same is some(i) { @events[i].number } else { highest + 1 }
      event.source = source
    }
    :rename => {
      if @holder(node, key) is some(holder) and holder != string { return false }
      event.key = key
    }
    :remove => {}
    :translate | :adopt | :approve => {
      current = @last(node, string, [:add, :reword])
      if verb != :adopt { return @answer(node, verb, current, language, wish.forms) }
      draft = @drafts(node, current, language).get(draft_number - 1) else return false
      return @answer(node, :translate, current, language, draft.from.forms)
    }
  }

  @record(node, event)
  true
}

fn Model.is_written(self, node: Int, version: Event, language: Language, forms: [Text]) -> Bool {
  @answers(node, version, language, [:translate]).any(i => @events[i].forms == forms)
}

// Translates a version, or approves a translation of it. Returns false if that's refused.
fn Model.answer(
  edit self,
  node: Int,
  verb: Verb,
  version: Event,
  language: Language,
  forms: [Text],
  might_be_old: Bool = false,
) -> Bool {
  Event { string, number, source, .. } = version
  if forms.size != forms_needed(source, language) { return false }
  if not are_usable(forms, source[0]) { return false }
  if verb == :approve and not @is_written(node, version, language, forms) { return false }
  @record(node, Event {
    ..@next_event(node, verb, string),
    number,
    source,
    language: language.code,
    forms,
    might_be_old,
  })

  true
}

// Returns what's printed.
fn Model.keep(edit self, node: Int, label: Str, number: Int) -> Text {
  string = copy @labels(node).get(label)
    else return "{names[node]} refused: it has no string with that key"
  current = @last(node, string, [:add, :reword])
  others = @about(node, string, [:add, :reword])
    .map(i => copy @events[i])
    .filter(version => version.number == number and not @is_current(node, version))
  if Set.of(others.map(version => described(version))).size != 1 {
    return "{names[node]} refused: it has no single other version with that number"
  }

  var codes = List<Text>()
  for language in languages {
    forms = @winner(node, others[0], language) else continue
    if @winner(node, current, language) == forms { continue }
    if @answers(node, current, language, [:approve]).any(i => not @events[i].is_kept) { continue }
    if forms.size != forms_needed(current.source, language) { continue }
    if not are_usable(forms, current.source[0]) { continue }

    // It's written and approved at the same moment.
    written = Event {
      ..@next_event(node, :translate, string),
      number: current.number,
      source: current.source,
      language: language.code,
      forms,
      is_kept: true,
    }

    @record(node, written)
    @record(node, Event { ..written, verb: :approve })
    codes.push(language.code)
  }

  if codes.is_empty() { "nothing to keep" } else { "kept in {codes.join(", ")}" }
}

fn Model.template(edit self, node: Int, entries: [Entry], prunes: Bool) -> List<Outcome> {
  var lacking = @labels(node)
    .values()
    .filter(i => prunes and not entries.any(entry => entry.key == @key(node, i)))
  new = entries.filter(entry => @holder(node, entry.key) is none)
  var outcomes = List<Outcome>()
  for string in copy lacking {
    text = copy @last(node, string, [:add, :reword]).source
    if lacking.count(i => @last(node, i, [:add, :reword]).source == text) > 1 { continue }
    if new.count(entry => entry.source == text) < 2 { continue }
    if @ask(node, Wish { verb: :remove, label: @label(node, string) }) { outcomes.push(:removed) }
    lacking.retain(i => i != string)
  }

  for entry in entries {
    var wish = Wish { verb: :add, label: entry.key, key: entry.key, source: entry.source }
    var outcome: Outcome = :added
    alike = lacking.filter(i => @last(node, i, [:add, :reword]).source == entry.source)
    if @holder(node, entry.key) is some(string) {
      wish.verb = :reword
      outcome = if @last(node, string, [:add, :reword]).source == entry.source {
        :unchanged
      } else {
        :reworded
      }
    } else if alike.size == 1 and new.count(other => other.source == entry.source) == 1 {
      wish = Wish { ..wish, verb: :rename, label: @label(node, alike[0]) }
      outcome = :renamed
      lacking.retain(i => i != alike[0])
    }

    outcomes.push(if outcome == :unchanged or @ask(node, wish) { outcome } else { :refused })
  }

  for string in lacking {
    if @ask(node, Wish { verb: :remove, label: @label(node, string) }) { outcomes.push(:removed) }
  }

  outcomes
}

fn Model.label(self, node: Int, string: Int) -> Text {
  @labels(node).entry_list().filter(each => each.value == string)[0].key
}

// The version that a file's entry answers.
fn Model.version_for(self, node: Int, entry: Entry) -> Event? {
  (@all(node, :add) + @all(node, :reword))
    .map(i => copy @events[i])
    .filter(version => version.source == entry.source)
    .filter(
      version => @about(node, version.string, [:add, :rename]).any(i => @events[i].key == entry.key)
    )
    .max_by(
      version => (
        @holder(node, entry.key) == version.string,
        @events[version.string].order,
        @is_current(node, version),
        version.number,
      )
    )
}

fn Model.is_current(self, node: Int, version: Event) -> Bool {
  described(version) == described(@last(node, version.string, [:add, :reword]))
}

fn Model.has_taken_in(self, node: Int, entry: Entry, language: Language) -> Bool {
  @all(node, :translate).any(i => {
    written = @events[i]
    written.source == entry.source
      and written.language == language.code
      and written.forms == entry.forms
      and @about(node, written.string, [:add, :rename]).any(at => @events[at].key == entry.key)
  })
}

// Imports or reviews an entry.
fn Model.take_entry(edit self, node: Int, verb: Verb, language: Language, entry: Entry) -> Outcome {
  if entry.is_fuzzy or entry.forms.join("") == "" { return :skipped }
  version = @version_for(node, entry) else return :refused
  if verb == :approve {
    last = @answers(node, version, language, [:approve]).last_where(i => not @events[i].is_kept)
    if last is some(i) and @events[i].forms == entry.forms { return :unchanged }
  } else if @is_written(node, version, language, entry.forms) {
    return :unchanged
  }

  might_be_old = verb == :translate and @has_taken_in(node, entry, language)
  if not @answer(node, verb, version, language, entry.forms, might_be_old) { return :refused }
  if @is_removed(node, version.string) or not @is_current(node, version) { return :late }
  if verb == :approve { :approved } else { :new }
}

fn Model.take_in(edit self, node: Int, purpose: Purpose, entries: [Entry]) -> List<Outcome> {
  match purpose {
    :template(prunes) => @template(node, entries, prunes)
    :translations(language) => entries.map(entry => @take_entry(node, :translate, language, entry))
    :approvals(language) => entries.map(entry => @take_entry(node, :approve, language, entry))
  }
}

fn Model.sync(edit self, a: Int, b: Int) {
  both = @known[a].union(@known[b])
  @known[a] = both
  @known[b] = both
}

fn quoted(forms: [Text]) -> Text {
  forms.map(form => "\"{form.replace("\n", `\n`)}\"").join(" ")
}

fn described(version: Event) -> Text { "v{version.number} {quoted(version.source)}" }

fn Model.release(self, node: Int) -> List<Text> {
  var lines = List<Text>()
  for label, string in @labels(node) {
    var losers = List<Text>()
    key = @key(node, string)
    if label != key { losers.push("    left out, since another string is {key}") }
    for i in reverse @unseen_by_each_other(@about(node, string, [:add, :reword])) {
      version = described(@events[i])
      if version != described(@last(node, string, [:add, :reword])) {
        losers.push_unique("    also worded {version}")
      }
    }

    for i in reverse @unseen_by_each_other(@about(node, string, [:add, :rename])) {
      if @events[i].key != key { losers.push_unique("    also renamed {@events[i].key}") }
    }

    if losers.is_empty() { continue }
    lines.push_unique("competing sources:")
    lines.append(["  {label} {described(@last(node, string, [:add, :reword]))}"] + losers)
  }

  lines + languages.flat_map(language => @catalog(node, language) + @lists(node, language))
}

fn Model.catalog(self, node: Int, language: Language) -> List<Text> {
  var lines = List<Text>(), strings = 0, entries = 0
  for key in keys {
    current = @last(node, @holder(node, key) else continue, [:add, :reword])
    strings += 1
    forms = @winner(node, current, language) else continue
    entries += 1
    for i, form in forms {
      name = if current.source.size == 2 { "{key}[{language.plural_forms[i]}]" } else { "{key}" }
      lines.push("  {name} = {quoted([form])}")
    }
  }

  ["catalog {language.code}: {entries} of {strings} string{if strings == 1 { "" } else { "s" }}"]
    + lines
}

fn Model.lists(self, node: Int, language: Language) -> List<Text> {
  var lists = Map<Text, List<Text>>()
  for key in keys {
    string = @holder(node, key) else continue
    current = @last(node, string, [:add, :reword])
    open = @open(node, current, language)
    var lines: List<Text> = ["  {key} {described(current)}"], title = ""
    if @answers(node, current, language, [:translate]).is_empty() {
      earlier = @earlier_lines(node, string, language)
      title = if earlier.is_empty() { "untranslated" } else { "stale" }
      lines.append(earlier + @draft_lines(node, current, language))
    } else {
      if open.all(forms => @winner(node, current, language) == forms) { continue }
      title = if open.size == 1 { "awaiting review" } else { "competing" }
      lines.append(open.map(forms => @wording_line(node, current, language, forms)))
    }

    lists.get_or_insert(title, []).append(lines)
  }

  for string in @all(node, :add).sorted_by(i => @key(node, i)) {
    earlier = @earlier_lines(node, string, language)
    if @is_removed(node, string) and not earlier.is_empty() {
      lists.get_or_insert("stale", []).append(["  {@key(node, string)} was removed"] + earlier)
    }
  }

  var lines = List<Text>()
  for title in ["stale", "competing", "awaiting review", "untranslated"] {
    if lists.get(title) is some(list) { lines.append(["{title} {language.code}:"] + list) }
  }

  lines
}

fn Model.wording_line(self, node: Int, current: Event, language: Language, forms: [Text]) -> Text {
  same = @answers(node, current, language, [:translate, :approve])
    .map(i => copy @events[i])
    .filter(event => event.forms == forms)
  authors = names.filter(
    name => same.any(event => event.verb == :translate and names[event.order.1] == name)
  )
  var status = "not approved"
  if same.any(event => event.verb == :approve) { status = "approved earlier" }
  if @winner(node, current, language) == forms { status = "ships" }
  "    {quoted(forms)} by {authors.join(", ")}: {status}"
}

fn Model.earlier_lines(self, node: Int, string: Int, language: Language) -> List<Text> {
  written = @about(node, string, [:translate])
    .map(i => copy @events[i])
    .filter(event => event.language == language.code)
  newest = written.max_by(event => (event.number, event.source[..])) else return []
  var wordings = @open(node, newest, language)
  if @winner(node, newest, language) is some(forms) { wordings = [forms] }
  wordings.map(forms => "    was {described(newest)} = {quoted(forms)}")
}

fn Model.draft_lines(self, node: Int, current: Event, language: Language) -> List<Text> {
  var lines = List<Text>()
  for i, offer in @drafts(node, current, language) {
    var notes: List<Text> = ["{offer.closeness}% match with {quoted(offer.from.source)}"]
    if not offer.is_approved { notes.push("not approved") }
    if offer.is_approved and not offer.is_winner { notes.push("approved earlier") }
    needed = forms_needed(current.source, language)
    if offer.from.forms.size != needed {
      notes.push("it needs {needed} form{if needed == 1 { "" } else { "s" }}")
    } else if not are_like(offer.from.forms, current.source[0]) {
      notes.push("its placeholders don't match")
    } else if not break_like(offer.from.forms, current.source[0]) {
      notes.push("its outer line breaks don't match")
    }

    lines.push("    draft {i + 1}: {quoted(offer.from.forms)} ({notes.join("; ")})")
  }

  lines
}

// Returns the release's lines.
fn expect_agreement(model: Model, net: Network, node: Int) -> List<Text> {
  project = net.node(node).replica.project
  for language in languages {
    var shipping = List<(Text, List<Text>)>()
    for key in keys {
      expect (model.holder(node, key) is none) == (project.holder(key) is none)
      current = model.last(node, model.holder(node, key) else continue, [:add, :reword])
      if model.winner(node, current, language) is some(forms) { shipping.push((key, forms)) }

      facts = project.history(project.holder(key) else panic("it has a holder"))
      source = source_of(facts)
      expect source.forms == current.source
      open =
        model.unseen_by_each_other(model.answers(node, current, language, [:translate, :approve]))
      expect Set.of(open_wordings(facts, source, language).map(each => copy each.forms))
        == Set.of(open.map(i => copy model.events[i].forms))
    }

    expect catalog(project, language).map(entry => (copy entry.key, copy entry.wording.forms))
      == shipping
  }

  lines = model.release(node)
  expect report.release(project, languages).text == lines.map(line => "{line}\n").join("")
  lines
}

// To adopt is to translate with a draft's forms. Here that's a draft which is on offer right now.
fn Wish.request(self, project: Project) -> Request {
  match @verb {
    :add => :add(@key, @source)
    :reword => :change(@label, :reword(@source))
    :rename => :change(@label, :rename(@key))
    :remove => :change(@label, :remove)
    :translate => :change(@label, :translate(@language, @forms))
    :adopt => {
      history = project.history(project.find(@label) else fail Refusal.no_such_string)
      offered = Memory(project, @language).drafts_for(source_of(history))
      draft = offered.get(@draft_number - 1) else fail Refusal.no_such_draft
      :change(@label, :translate(@language, draft.wording.forms))
    }
    :approve => :change(@label, :approve(@language, @forms))
  }
}

fn Wish.perform(self, edit net: Network, node: Int) {
  _ = net.perform(node, @request(net.node(node).replica.project))
}

fn expect_edit(edit model: Model, edit net: Network, node: Int, wish: Wish) {
  if model.ask(node, wish) {
    wish.perform(edit net, node)
  } else {
    expect wish.perform(edit net, node) fails Refusal(_)
  }
}

// Returns what's printed.
fn expect_keep(edit model: Model, edit net: Network, node: Int, label: Str, number: Size) -> Text {
  var offers = Offers()
  line = Line { number: 1, step: :on(node, :keep(label, number)) }
  printed = driver.run_line(edit net, edit offers, Script { nodes: names, languages }, line)
  expect printed == "line 1: {model.keep(node, label, number)}\n"
  printed
}

fn pick<T: Copy + Owned>(edit rng: random.Rng, choices: [T]) -> T {
  choices[rng.below(choices.size)]
}

// The forms come from one of two translations, and each says which form it is. Most fit the source.
fn random_forms(edit rng: random.Rng, source: [Text], language: Language) -> List<Text> {
  count = if rng.below(12) == 0 { 1 + rng.below(3) } else { forms_needed(source, language) }
  placeholder =
    source[0].words().filter(word => word[0] is '{' | '%').map(word => " {word}").join("")
  translation = pick(edit rng, ["x", "y"])
  ending = if source[0].ends_with("\n") { "\n" } else { "" }
  var forms = List.filled_by(count, i => "{translation}{i}{placeholder}{ending}")
  if rng.below(6) == 0 {
    i = rng.below(count)
    blank = pick(edit rng, [" ", "\u{200B}", "\u{7} \u{2060}"])
    forms[i] = pick(edit rng, ["x{i}{placeholder}", "y{i}", "y{i} \{n}", "\n{forms[i]}", blank])
  } else if rng.below(8) == 0 {
    i = rng.below(count)
    printf = pick(edit rng, ["%d %s", "%2$d %1$s", "%2$d %s", "%1$d", "%1$d %1$d", "%d %", "%% %d"])
    forms[i] = pick(edit rng, ["{forms[i]} {printf}", "y{i} {printf}"])
  } else if rng.below(20) == 0 {
    i = rng.below(count)
    forms[i] = "{pick(edit rng, ["\u{0}", "\u{4}"])}{forms[i]}"
  }

  forms
}

// The verbs are weighted, so that strings live long enough to be translated and approved.
fn Model.random_wish(self, edit rng: random.Rng, node: Int) -> Wish {
  verb = Verb.all[rng.weighted([2.0, 2.0, 3.0, 0.5, 12.0, 4.0, 12.0]) else panic("it has weights")]
  labels = @labels(node)
  (label, key) = (pick(edit rng, labels.keys() + ["a", "b"]), pick(edit rng, keys))
  (source, language) = (pick(edit rng, sources), pick(edit rng, languages))
  original = match labels.get(label) {
    some(string) => copy @last(node, string, [:add, :reword]).source
    none => copy source
  }

  forms = random_forms(edit rng, original, language)
  Wish { verb, label, key, source, language, forms, draft_number: 1 + rng.below(3) }
}

// Returns all the lines that the model printed on the way.
fn compare_run(seed: Int) -> Set<Text> {
  var printed = Set<Text>()
  var rng = random.new(seed), net = Network(names, seed)
  var model = Model { known: List.filled(3, Set<Int>()) }
  net.conditions.batch = 2
  for _ in 0..300 {
    node = rng.below(3)
    if rng.below(10) == 0 {
      peer = rng.below(3)
      net.sync(node, peer)
      model.sync(node, peer)
    } else if rng.below(20) == 0 {
      net.crash(node)
      net.restart(node)
    } else {
      wish = model.random_wish(edit rng, node)
      expect_edit(edit model, edit net, node, wish)
    }

    printed.extend(expect_agreement(model, net, node))
  }

  net.conditions = Conditions { loss: 40, duplicates: 20, delay: 5, crashes: 20, batch: 7 }
  net.settle()
  for (a, b) in [(0, 1), (1, 2), (0, 1)] { model.sync(a, b) }
  for node in 0..3 { printed.extend(expect_agreement(model, net, node)) }
  printed
}

test "the nodes refuse, ship and print what the model does" (seed: Int) { _ = compare_run(seed) }

test "the runs reach every kind of line that a release can have" {
  printed = [1, 2, 3, 4, 5, 6].flat_map(seed => compare_run(seed).keys())
  kinds = [
    "left out",
    "also worded",
    "also renamed",
    "a = ",
    "a[other] = ",
    "b[many] = ",
    "stale ",
    "was removed",
    "competing de",
    "awaiting review",
    "untranslated",
    ": ships",
    "approved earlier",
    ": not approved",
    "by ann, ",
    "draft 3",
    "; not approved",
    "; approved earlier",
    "it needs",
    "placeholders don't match",
    "line breaks don't match",
  ]
  expect kinds.filter(kind => not printed.any(line => line.contains(kind))) == []
}

// An entry mostly has the text that its key, or another key, has on this node.
fn Model.random_file(self, edit rng: random.Rng, node: Int, language: Language) -> List<Entry> {
  var entries = List<Entry>()
  for key in keys {
    if rng.below(4) == 0 { continue }
    source: SourceForms = match @holder(node, pick(edit rng, [key, pick(edit rng, keys)])) {
      some(string) if rng.below(4) > 0 => @last(node, string, [:add, :reword]).source
      else => pick(edit rng, sources)
    }

    var forms = random_forms(edit rng, source, language)
    if rng.below(10) == 0 { forms[0] = "" }
    entries.push(Entry { key, source, forms, is_fuzzy: rng.below(10) == 0 })
  }

  rng.shuffle(edit entries)
  entries
}

fn expect_export(model: Model, net: Network, node: Int, language: Language) {
  shipping = keys.filter_map(key => {
    current = model.last(node, try model.holder(node, key), [:add, :reword])
    Entry { key, source: current.source, forms: try model.winner(node, current, language) }
  })

  expect po_reader.parse(po.export(net.node(node).replica.project, language, "0")).entries
    == shipping
}

// Any node may take in any of the last few files, for any purpose. Returns the kinds of outcome.
fn compare_files(seed: Int) -> Set<Outcome> {
  var rng = random.new(seed), net = Network(names, seed)
  var model = Model { known: List.filled(3, Set<Int>()) }
  var files = List<(Language, List<Entry>)>(), reached = Set<Outcome>()
  for step in 0..120 {
    (node, peer) = (rng.below(3), rng.below(3))
    if rng.below(5) == 0 {
      net.sync(node, peer)
      model.sync(node, peer)
    }

    if step % 4 == 0 {
      written_in = pick(edit rng, languages)
      files.push((written_in, model.random_file(edit rng, peer, written_in)))
    }

    (language, entries) = pick(edit rng, files.last_items(5))
    purposes: List<Purpose> = [
      :template(rng.below(2) == 0),
      :translations(language),
      :approvals(language),
    ]
    for purpose in purposes {
      if rng.below(2) == 0 { continue }
      var receipt = Receipt {}
      intake.take_in(edit net, node, purpose, entries, edit receipt)
      expect receipt.outcomes == model.take_in(node, purpose, entries)
      reached.extend(receipt.outcomes)
    }

    _ = expect_keep(edit model, edit net, node, pick(edit rng, keys), 1 + rng.below(3))
    _ = expect_agreement(model, net, node)
    expect_export(model, net, node, language)
  }

  reached
}

test "the nodes take in and export files as the model does" (seed: Int) { _ = compare_files(seed) }

test "the runs with files reach every outcome" {
  expect Set.of([1, 2, 3].flat_map(seed => compare_files(seed).keys())) == Set.of(Outcome.all)
}

// One string is reworded, translated and kept over and over, on nodes that are often apart. Returns
// all the lines that were printed on the way.
fn compare_keeps(seed: Int) -> Set<Text> {
  var printed = Set<Text>()
  var rng = random.new(seed), net = Network(names, seed)
  var model = Model { known: List.filled(3, Set<Int>()) }
  expect_edit(edit model, edit net, 0, Wish { verb: :add, label: "a" })
  for _ in 0..150 {
    (node, peer) = (rng.below(3), rng.below(3))
    if rng.below(4) == 0 {
      net.sync(node, peer)
      model.sync(node, peer)
    }

    // Most rewordings are between the first two sources, so that most wordings still fit.
    source = pick(edit rng, if rng.below(4) == 0 { sources[..] } else { sources[..2] })
    language = pick(edit rng, languages)
    versions = model.about(node, 0, [:add, :reword]).map(i => copy model.events[i])
    forms = random_forms(edit rng, versions.last()?.source else source, language)
    wish = Wish { verb: :translate, label: "a", source, language, forms }
    match rng.below(10) {
      0 | 1 => expect_edit(edit model, edit net, node, Wish { ..wish, verb: :reword })
      2 => expect_edit(edit model, edit net, node, wish)
      3 => expect_edit(edit model, edit net, node, Wish { ..wish, verb: :approve })
      4 | 5 => {
        expect_edit(edit model, edit net, node, wish)
        expect_edit(edit model, edit net, node, Wish { ..wish, verb: :approve })
      }
      else => {
        number = rng.choice(versions.last_items(4))?.number else 1
        printed.add(expect_keep(edit model, edit net, node, "a", number))
      }
    }

    printed.extend(expect_agreement(model, net, node))
  }

  printed
}

test "the nodes keep what the model does" (seed: Int) { _ = compare_keeps(seed) }

test "the runs reach every kind of line that keep can print" {
  printed = [1, 2, 3].flat_map(seed => compare_keeps(seed).keys())
  kinds = ["kept in ja\n", "kept in de, ja, pl", "nothing to keep", "no single", "no string"]
  expect kinds.filter(kind => not printed.any(line => line.contains(kind))) == []
}
