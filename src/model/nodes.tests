// A plain model of the nodes, in which every edit remembers all the edits that its author had seen,
// and merging is a union of sets. So that it can't share a slip with the program, no file in this
// folder imports one from outside it, even for a type.
import ./forms { are_usable }

pub data Language { code: Text, plural_forms: List<Text> }

pub const names: List<Text> = ["ann", "bo", "cy"]
pub const keys: List<Text> = ["a", "b", "c"]

pub const languages: List<Language> = [
  Language { code: "de", plural_forms: ["one", "other"] },
  Language { code: "ja", plural_forms: ["other"] },
  Language { code: "pl", plural_forms: ["one", "few", "many"] },
]

pub type Verb = add | reword | rename | remove | translate | adopt | approve

// What someone asks of their node. Each verb reads only some of the fields.
pub data Wish {
  verb: Verb,
  label: Text,
  key: Text = "",
  source: List<Text> = [],
  language: Language = languages[0],
  forms: List<Text> = [],
  draft_number: Int = 1,
}

// `string` is the position of the event that added it. `number` and `source` are its version.
pub data Event {
  verb: Verb,
  order: (Int, Int),
  seen: Set<Int>,
  string: Int,
  key: Text = "",
  number: Int = 0,
  source: List<Text> = [],
  language: Text = "",
  forms: List<Text> = [],
  is_kept: Bool = false,
  might_be_old: Bool = false,
}

pub data Model { events: List<Event> = [], known: List<Set<Int>> }

pub fn Model.about(self, node: Int, string: Int, verbs: [Verb]) -> List<Int> {
  @known[node].keys()
    .filter(i => @events[i].string == string and verbs.has(@events[i].verb))
    .sorted_by(i => @events[i].order)
}

pub fn Model.last(self, node: Int, string: Int, verbs: [Verb]) -> Event {
  @events[@about(node, string, verbs).last() else panic("it was added")]
}

// Those of every string, the earliest first.
pub fn Model.all(self, node: Int, verb: Verb) -> List<Int> {
  @known[node].keys().filter(i => @events[i].verb == verb).sorted_by(i => @events[i].order)
}

pub fn Model.key(self, node: Int, string: Int) -> Text { @last(node, string, [:add, :rename]).key }

pub fn Model.is_removed(self, node: Int, string: Int) -> Bool {
  not @about(node, string, [:remove]).is_empty()
}

pub fn Model.is_current(self, node: Int, version: Event) -> Bool {
  described(version) == described(@last(node, version.string, [:add, :reword]))
}

fn Model.named(self, node: Int, key: Str) -> List<Int> {
  @all(node, :add).filter(i => not @is_removed(node, i) and @key(node, i) == key)
}

pub fn Model.holder(self, node: Int, key: Str) -> Int? {
  @named(node, key).max_by(i => @last(node, i, [:add, :rename]).order)
}

// What each string that hasn't been removed is called.
pub fn Model.labels(self, node: Int) -> Map<Text, Int> {
  var labels = Map<Text, Int>()
  for key in keys {
    holder = @holder(node, key) else continue
    labels[key] = holder
    for rival in @named(node, key) {
      (time, author) = @events[rival].order
      if rival != holder { labels["{key}~{names[author]}.{time}"] = rival }
    }
  }

  labels
}

// The events in a language that are about the same version as `version` is.
pub fn Model.answers(
  self,
  node: Int,
  version: Event,
  language: Language,
  verbs: [Verb],
) -> List<Int> {
  @about(node, version.string, verbs).filter(i => {
    event = @events[i]
    event.number == version.number
      and event.source == version.source
      and event.language == language.code
  })
}

// What's kept takes no notice of what wasn't, and what might be from an old file, of anything.
pub fn Model.unseen_by_each_other(self, among: [Int]) -> List<Int> {
  among.filter(i => not among.any(other => {
    later = @events[other]
    later.seen.has(i) and not later.might_be_old and (@events[i].is_kept or not later.is_kept)
  }))
}

// The forms that were approved last for a version. Kept ones only count if there are no others.
pub fn Model.winner(self, node: Int, version: Event, language: Language) -> List<Text>? {
  approvals = @answers(node, version, language, [:approve])
  @events[approvals.last_where(i => not @events[i].is_kept) else try approvals.last()].forms
}

// The wordings of a version that nobody has seen and replaced, the latest first.
pub fn Model.open(self, node: Int, version: Event, language: Language) -> List<List<Text>> {
  open = @unseen_by_each_other(@answers(node, version, language, [:translate, :approve]))
  Set.of(open.reversed().map(i => copy @events[i].forms)).keys()
}

pub fn Model.is_written(
  self,
  node: Int,
  version: Event,
  language: Language,
  forms: [Text],
) -> Bool {
  @answers(node, version, language, [:translate]).any(i => @events[i].forms == forms)
}

pub data Offer { from: Event, closeness: Int, is_winner: Bool, is_approved: Bool }

fn trigrams(source: [Text]) -> Set<Text> {
  Set.of(source.flat_map(form => {
    padded = "  {form.lower_ascii()} "
    List.filled_by(padded.size - 2, i => copy padded[i..i + 3])
  }))
}

pub fn Model.drafts(self, node: Int, current: Event, language: Language) -> List<Offer> {
  var offers = List<Offer>()
  wanted = trigrams(current.source)
  for i in @all(node, :translate) {
    from = @events[i]
    if from.language != language.code { continue }
    if from.string == current.string and described(from) == described(current) { continue }
    known = trigrams(from.source)
    closeness = 200 * wanted.intersection(known).size / (wanted.size + known.size)
    if closeness < 50 { continue }
    is_winner = @winner(node, from, language) == from.forms
    is_approved =
      @answers(node, from, language, [:approve]).any(at => @events[at].forms == from.forms)
    if is_winner or @open(node, from, language).has(from.forms) {
      offers.push(Offer { from, closeness, is_winner, is_approved })
    }
  }

  // Each sort keeps the order of the one before it among its ties.
  offers.sort_by(
    offer => (@events[offer.from.string].order, offer.from.source[..], offer.from.forms[..])
  )
  offers.sort_by(offer => (not offer.is_winner, not offer.is_approved, -offer.from.number))
  offers.sort_by(offer => offer.from.string != current.string)
  offers.sort_by(offer => -offer.closeness)
  var offered = Set<List<Text>>()
  offers.retain(offer => offered.add(offer.from.forms) and offered.size <= 3)
  offers
}

pub fn forms_needed(source: [Text], language: Language) -> Int {
  if source.size == 2 { language.plural_forms.size } else { 1 }
}

fn Model.next_event(self, node: Int, verb: Verb, string: Int) -> Event {
  order = (1 + (@known[node].map(i => @events[i].order.0).max() else 0), node)
  Event { verb, order, seen: @known[node], string }
}

fn Model.record(edit self, node: Int, event: Event) {
  @known[node].add(@events.size)
  @events.push(event)
}

// Returns false if the edit is refused.
pub fn Model.ask(edit self, node: Int, wish: Wish) -> Bool {
  Wish { verb, label, key, source, language, draft_number, .. } = wish
  found = copy @labels(node).get(if verb == :add { key[..] } else { label[..] })
  if (verb == :add) != (found is none) { return false }
  if verb is :add | :reword and not are_usable(source, source[0]) { return false }

  string = found else @events.size
  var event = @next_event(node, verb, string)
  match verb {
    :add => event = Event { ..event, key, number: 1, source }
    :reword => {
      versions = @about(node, string, [:add, :reword])
      same = @unseen_by_each_other(versions).last_where(i => @events[i].source == source)
      highest = versions.map(i => @events[i].number).max() else panic("it was added")
      event.number = if same is some(i) { @events[i].number } else { highest + 1 }
      event.source = source
    }
    :rename => {
      if @holder(node, key) is some(holder) and holder != string { return false }
      event.key = key
    }
    :remove => {}
    :translate | :adopt | :approve => {
      current = @last(node, string, [:add, :reword])
      if verb != :adopt { return @answer(node, verb, current, language, wish.forms) }
      draft = @drafts(node, current, language).get(draft_number - 1) else return false
      return @answer(node, :translate, current, language, draft.from.forms)
    }
  }

  @record(node, event)
  true
}

// Translates a version, or approves a translation of it. Returns false if that's refused.
pub fn Model.answer(
  edit self,
  node: Int,
  verb: Verb,
  version: Event,
  language: Language,
  forms: [Text],
  might_be_old: Bool = false,
) -> Bool {
  Event { string, number, source, .. } = version
  if forms.size != forms_needed(source, language) { return false }
  if not are_usable(forms, source[0]) { return false }
  if verb == :approve and not @is_written(node, version, language, forms) { return false }
  @record(node, Event {
    ..@next_event(node, verb, string),
    number,
    source,
    language: language.code,
    forms,
    might_be_old,
  })

  true
}

// Returns what's printed.
pub fn Model.keep(edit self, node: Int, label: Str, number: Int) -> Text {
  string = copy @labels(node).get(label)
    else return "{names[node]} refused: it has no string with that key"
  current = @last(node, string, [:add, :reword])
  others = @about(node, string, [:add, :reword])
    .map(i => copy @events[i])
    .filter(version => version.number == number and not @is_current(node, version))
  if Set.of(others.map(version => described(version))).size != 1 {
    return "{names[node]} refused: it has no single other version with that number"
  }

  var codes = List<Text>()
  for language in languages {
    forms = @winner(node, others[0], language) else continue
    if @winner(node, current, language) == forms { continue }
    if @answers(node, current, language, [:approve]).any(i => not @events[i].is_kept) { continue }
    if forms.size != forms_needed(current.source, language) { continue }
    if not are_usable(forms, current.source[0]) { continue }

    // It's written and approved at the same moment.
    written = Event {
      ..@next_event(node, :translate, string),
      number: current.number,
      source: current.source,
      language: language.code,
      forms,
      is_kept: true,
    }

    @record(node, written)
    @record(node, Event { ..written, verb: :approve })
    codes.push(language.code)
  }

  if codes.is_empty() { "nothing to keep" } else { "kept in {codes.join(", ")}" }
}

pub fn Model.sync(edit self, a: Int, b: Int) {
  both = @known[a].union(@known[b])
  @known[a] = both
  @known[b] = both
}

pub fn quoted(forms: [Text]) -> Text {
  forms.map(form => "\"{form.replace("\n", `\n`)}\"").join(" ")
}

pub fn described(version: Event) -> Text { "v{version.number} {quoted(version.source)}" }
