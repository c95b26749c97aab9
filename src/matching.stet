// Which version a file's entry answers. Files come back weeks late, so that goes by the entry's
// source text, and not just by its key.
import ./history { History, current_source }
import ./project { Project }
import ./shipping {
  has_own_approval, is_last_own_approval, is_translated, was_approved_last, writes,
}
import ./wording { Language, SourceForms, StringId, Version, Wording }

// An entry's forms, with the key and the source text that it gives for them.
pub data Answer { key: Text, source: SourceForms, language: Language, forms: List<Text> }

// The wording has the entry's forms, for a version with exactly the entry's source text, of a
// string that has or once had its key.
pub spec fn Answer.is_given_by(self, wording: Wording, history: History) -> Bool {
  wording.forms == @forms
    and wording.language == @language.code
    and wording.source.forms == @source
    and (any fact in history { fact.change.version() == wording.source })
    and any fact in history { fact.change.key() == @key }
}

// The project has a fact such as importing this entry makes, or has kept its wording.
pub spec fn Answer.is_written_in(self, project: Project) -> Bool {
  any string: StringId {
    any fact in project.history(string) {
      fact.change is (:translate(wording) | :keep(wording))
        and @is_given_by(wording, project.history(string))
    }
  }
}

pub data Match { string: StringId, wording: Wording }

pub fn Answer.match_in(self, project: Project) -> Match? {
  claim if result is some(found) { @is_given_by(found.wording, project.history(found.string)) }

  string = try find_string(project, @key, @source)
  source = find_version(project.history(string), @source) else panic("the string has that text")
  Match { string, wording: Wording { source, language: @language.code, forms: @forms } }
}

// Of the strings that ever had the key and the text, the key's holder, or else the one added last.
fn find_string(project: Project, key: Str, text: SourceForms) -> StringId? {
  candidates = (try project.ever_named.get(key)).keys()
    .filter(string => find_version(project.history(string), text) is not none)
  if project.holder(key) is some(holder) and candidates.has(holder) { return holder }
  candidates.max()
}

// Of the versions with this text, the current one, or else the one with the highest number.
fn find_version(history: History, text: SourceForms) -> Version? {
  if current_source(history) is some(current) and current.forms == text { return current }
  history
    .filter_map(fact => copy fact.change.version())
    .filter(version => version.forms == text)
    .max_by(version => version.number)
}

// The node has these forms for the very version that the entry answers.
pub fn Answer.is_imported(self, project: Project) -> Bool {
  claim result
    == (@match_in(project) is some(found)
      and any fact in project.history(found.string) { writes(fact.change, found.wording) })

  @match_in(project) is some(found) and is_translated(project.history(found.string), found.wording)
}

// The node has these forms for some version with this text, of a string that ever had this key. So
// the entry may have been taken in before, when it answered that version.
pub fn Answer.might_be_old(self, project: Project) -> Bool {
  claim result or not @is_written_in(project)

  named = project.ever_named.get(@key) else return false
  named.any(string => project.history(string).any(fact => {
    fact.change.written() is some(wording)
      and wording.language == @language.code
      and wording.forms == @forms
      and wording.source.forms == @source
  }))
}

pub fn Answer.is_last_own_approval(self, project: Project) -> Bool {
  // A review is only passed over if its wording already has an approval that no keep can displace.
  claim if result {
    @match_in(project) is some(found)
      and has_own_approval(project.history(found.string), found.wording.source, @language)
      and was_approved_last(
        found.wording,
        project.history(found.string),
        found.wording.source,
        @language,
      )
  }

  @match_in(project) is some(found)
    and is_last_own_approval(project.history(found.string), found.wording, @language)
}
