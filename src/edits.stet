// Turns what someone asks of their node into a fact, going by what that node has received so far.
import ./facts { Change, Fact, Topic }
import ./history { History, is_current, open_edits, open_sources, source_of }
import ./matching { Answer, Match }
import ./project { Project }
import ./shipping { is_translated, to_keep, was_approved_last, writes }
import ./wording {
  Language, Misfit, Name, SourceForms, Stamp, StringId, Version, Wording, misfit, source_misfit,
}

pub type Request =
  | add(key: Name, forms: SourceForms)
  | change(label: Text, Edit)
  | entry(Intent, Answer)

// What's to be done with a file's entry. `import` translates, and `review` approves.
pub type Intent = translate | approve

pub type Edit =
  | reword(SourceForms)
  | rename(key: Name)
  | remove
  | translate(Language, forms: List<Text>)
  | approve(Language, forms: List<Text>)
  | keep(Language, from: Version)  // Only for a language in which `to_keep` finds a wording.

pub type Refusal =
  | no_such_string
  | key_in_use
  | bad_source(Misfit)
  | bad_translation(Misfit)
  | no_such_draft
  | no_such_translation
  | no_matching_source
  | no_matching_translation
  | no_single_version

// The fact records what was asked and no more. So only a request to approve or review makes an
// approval, and that's of the very forms that were given, for the source that the node had or that
// the entry gives. Only a request to keep makes a keep, and that's of the forms that were approved
// last for the version that it names.
pub spec fn is_as_asked(fact: Fact, request: Request, project: Project) -> Bool {
  match request {
    :add(key, forms) => fact.change is :add(given, first)
      and given == key
      and first.forms == forms
      and fact.string == fact.stamp
    :change(label, wanted) => project.find(label) == fact.string
      and is_change_for(fact.change, wanted, project.history(fact.string))
    :entry(:translate, answer) => fact.change is :translate(wording)
      and answer.is_given_by(wording, project.history(fact.string))
    :entry(:approve, answer) => fact.change is :approve(wording)
      and answer.is_given_by(wording, project.history(fact.string))
      and any earlier in project.history(fact.string) { writes(earlier.change, wording) }
  }
}

spec fn is_change_for(change: Change, wanted: Edit, history: History) -> Bool {
  match wanted {
    :reword(forms) => change is :reword(version) and version.forms == forms
    :rename(key) => change is :rename(given) and given == key
    :remove => change is :remove
    :translate(language, forms) => change is :translate(wording)
      and wording.forms == forms
      and answers(wording, history, language)
    :approve(language, forms) =>
      change is :approve(wording) and wording.forms == forms and answers(wording, history, language)
    :keep(language, from) => change is :keep(wording)
      and was_approved_last(Wording { ..wording, source: from }, history, from, language)
      and answers(wording, history, language)
  }
}

spec fn answers(wording: Wording, history: History, language: Language) -> Bool {
  wording.language == language.code and is_current(history, wording.source)
}

pub fn decide(project: Project, request: Request, stamp: Stamp, sequence: Size) -> Fact {
  claim if succeeds { result.stamp == stamp and result.sequence == sequence }
  claim if succeeds { is_as_asked(result, request, project) }

  // Whatever has happened since an entry was taken in, importing it again replaces no correction.
  claim if succeeds and request is :entry(:translate, answer) and answer.is_written_in(project) {
    result.replaces.is_empty()
  }

  (string, change): (StringId, Change) = match request {
    :add(key, forms) => {
      if project.holder(key) is not none { fail Refusal.key_in_use }
      check_source(forms)
      first = Version { string: stamp, number: 1, forms }
      (stamp, :add(key, first))
    }
    :change(label, wanted) => {
      string = project.find(label) else fail Refusal.no_such_string
      (string, change_for(project, string, wanted))
    }
    :entry(intent, answer) => {
      Match { string, wording } = answer.match_in(project) else fail Refusal.no_matching_source
      history = project.history(string)
      made = match intent {
        :translate => translation(wording, answer.language)
        :approve => approval(wording, history) else fail Refusal.no_matching_translation
      }

      (string, made)
    }
  }

  Fact { stamp, sequence, string, change, replaces: replaced_by(request, change, project, string) }
}

fn change_for(project: Project, string: StringId, wanted: Edit) -> Change {
  history = project.history(string)
  source = source_of(history)
  match wanted {
    :reword(forms) => {
      check_source(forms)
      :reword(reworded_version(forms, string, history))
    }
    :rename(key) => {
      if project.holder(key) is some(holder) and holder != string { fail Refusal.key_in_use }
      :rename(key)
    }
    :remove => :remove
    :translate(language, forms) =>
      translation(Wording { source, language: language.code, forms }, language)
    :approve(language, forms) => {
      wording = Wording { source, language: language.code, forms }
      approval(wording, history) else fail Refusal.no_such_translation
    }
    :keep(language, from) =>
      :keep(to_keep(history, from, language) else panic("the caller found a wording to keep"))
  }
}

fn check_source(forms: SourceForms) {
  if source_misfit(forms) is some(reason) { fail Refusal.bad_source(reason) }
}

fn translation(take wording: Wording, language: Language) -> Change {
  if misfit(wording.forms, wording.source, language) is some(reason) {
    fail Refusal.bad_translation(reason)
  }

  :translate(wording)
}

// Returns none if nobody has written that wording.
fn approval(take wording: Wording, history: History) -> Change? {
  if is_translated(history, wording) { :approve(wording) } else { none }
}

// Repeating the current text, or one that competes with it, chooses that version and so keeps its
// translations. Any other text is a new version.
fn reworded_version(forms: SourceForms, string: StringId, history: History) -> Version {
  if open_sources(history).first_where(open => open.forms == forms) is some(open) { return open }
  highest = history.filter_map(fact => fact.change.version()?.number).max()
    else panic("a string is added with a version")
  Version { string, number: highest + 1, forms }
}

// An edit settles whatever its author could see on the same topic, with two exceptions. An import
// that might be from an old file settles nothing, so that it can't undo a correction. A keep only
// settles other keeps, so that a translation which was made for this source stays listed.
fn replaced_by(
  request: Request,
  change: Change,
  project: Project,
  string: StringId,
) -> List<Stamp> {
  if request is :entry(:translate, answer) and answer.might_be_old(project) { return [] }
  topic: Topic = match change {
    :add(_, _) | :remove => return []
    :reword(_) => :source
    :rename(_) => :key
    :translate(wording) | :approve(wording) | :keep(wording) =>
      :translation(wording.source, wording.language)
  }

  open_edits(project.history(string), topic)
    .filter(fact => change is not :keep(_) or fact.change is :keep(_))
    .map(fact => fact.stamp)
}
