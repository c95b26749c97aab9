// How the plain model takes in a file's entries.
import ./nodes { Event, Language, Model, Verb, Wish }

pub data Entry { key: Text, source: List<Text>, forms: List<Text>, is_fuzzy: Bool }

pub type Outcome =
  | added
  | reworded
  | renamed
  | removed
  | new
  | approved
  | late
  | unchanged
  | skipped
  | refused

pub fn take_template(
  edit model: Model,
  node: Int,
  entries: [Entry],
  prunes: Bool,
) -> List<Outcome> {
  var lacking = model.labels(node)
    .values()
    .filter(i => prunes and not entries.any(entry => entry.key == model.key(node, i)))
  new = entries.filter(entry => model.holder(node, entry.key) is none)
  var outcomes = List<Outcome>()
  for string in copy lacking {
    text = copy model.last(node, string, [:add, :reword]).source
    if lacking.count(i => model.last(node, i, [:add, :reword]).source == text) > 1 { continue }
    if new.count(entry => entry.source == text) < 2 { continue }
    if model.ask(node, Wish { verb: :remove, label: model.label(node, string) }) {
      outcomes.push(:removed)
    }

    lacking.retain(i => i != string)
  }

  for entry in entries {
    var wish = Wish { verb: :add, label: entry.key, key: entry.key, source: entry.source }
    var outcome: Outcome = :added
    alike = lacking.filter(i => model.last(node, i, [:add, :reword]).source == entry.source)
    if model.holder(node, entry.key) is some(string) {
      wish.verb = :reword
      outcome = if model.last(node, string, [:add, :reword]).source == entry.source {
        :unchanged
      } else {
        :reworded
      }
    } else if alike.size == 1 and new.count(other => other.source == entry.source) == 1 {
      wish = Wish { ..wish, verb: :rename, label: model.label(node, alike[0]) }
      outcome = :renamed
      lacking.retain(i => i != alike[0])
    }

    outcomes.push(if outcome == :unchanged or model.ask(node, wish) { outcome } else { :refused })
  }

  for string in lacking {
    if model.ask(node, Wish { verb: :remove, label: model.label(node, string) }) {
      outcomes.push(:removed)
    }
  }

  outcomes
}

fn Model.label(self, node: Int, string: Int) -> Text {
  @labels(node).entry_list().filter(each => each.value == string)[0].key
}

// Imports or reviews an entry.
pub fn take_entry(
  edit model: Model,
  node: Int,
  verb: Verb,
  language: Language,
  entry: Entry,
) -> Outcome {
  if entry.is_fuzzy or entry.forms.join("") == "" { return :skipped }
  version = model.version_for(node, entry) else return :refused
  if verb == :approve {
    last = model.answers(node, version, language, [:approve])
      .last_where(i => not model.events[i].is_kept)
    if last is some(i) and model.events[i].forms == entry.forms { return :unchanged }
  } else if model.is_written(node, version, language, entry.forms) {
    return :unchanged
  }

  might_be_old = verb == :translate and model.has_taken_in(node, entry, language)
  if not model.answer(node, verb, version, language, entry.forms, might_be_old) { return :refused }
  if model.is_removed(node, version.string) or not model.is_current(node, version) { return :late }
  if verb == :approve { :approved } else { :new }
}

// The version that a file's entry answers.
fn Model.version_for(self, node: Int, entry: Entry) -> Event? {
  (@all(node, :add) + @all(node, :reword))
    .map(i => copy @events[i])
    .filter(version => version.source == entry.source)
    .filter(
      version => @about(node, version.string, [:add, :rename]).any(i => @events[i].key == entry.key)
    )
    .max_by(
      version => (
        @holder(node, entry.key) == version.string,
        @events[version.string].order,
        @is_current(node, version),
        version.number,
      )
    )
}

fn Model.has_taken_in(self, node: Int, entry: Entry, language: Language) -> Bool {
  @all(node, :translate).any(i => {
    written = @events[i]
    written.source == entry.source
      and written.language == language.code
      and written.forms == entry.forms
      and @about(node, written.string, [:add, :rename]).any(at => @events[at].key == entry.key)
  })
}
