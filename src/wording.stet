// What people write: versions of a source string, and wordings that translate them.
import unicode
import ./placeholders

// A key, or what a node, a language or a plural form is called.
pub type Name = Text where is_name(it)

fn is_name(text: Str) -> Bool {
  not text.is_empty() and text.bytes.all(c => c.is_letter() or c.is_digit() or "._-@/".has(c))
}

// When an edit was made, and on which node. The time is a Lamport clock, so an edit has a later
// stamp than every edit that its node had received. No two edits have the same stamp.
pub data Stamp { time: Int, author: Text }

pub Stamp is Ordered

// A source string is known by the stamp of the edit that added it, so renaming it changes nothing
// that a translation refers to.
pub type StringId = Stamp

// One text, or a singular and a plural.
pub type SourceForms = List<Text> where 1 <= it.size <= 2

// One version of a source string. Two developers who make the same rewording while apart make the
// same version. Going back to an earlier text doesn't, since the number has moved on.
pub data Version { string: StringId, number: Int, forms: SourceForms }

pub type PluralForms = List<Text> where it.size >= 1

// `plural_forms` names the language's forms, such as one, few and many.
pub data Language { code: Text, plural_forms: PluralForms }

// A translation of one version, with all its forms. It's only ever stored, sent, approved and
// shipped as a whole.
pub data Wording { source: Version, language: Text, forms: List<Text> }

// Why some forms can't stand for a source.
pub type Misfit =
  | form_count(needed: Int)
  | blank_form
  | other_placeholders
  | outer_line_breaks
  | reserved_character

// What the claims mean by a form that isn't blank: it has a character that isn't white space, a
// control character or default ignorable.
pub spec fn is_visible(form: Str) -> Bool {
  any c in form.chars {
    not c.is_space()
      and c is not ('\u{0}'..='\u{1F}' | '\u{7F}'..='\u{9F}')
      and not unicode.is_default_ignorable(c)
  }
}

// Both texts begin with a line break or neither does, and the same goes for how they end. Otherwise
// gettext rejects the whole catalog.
pub spec fn outer_breaks_agree(a: [u8], b: [u8]) -> Bool {
  (a.first() == '\n') == (b.first() == '\n') and (a.last() == '\n') == (b.last() == '\n')
}

// gettext cuts a text at U+0000, and rejects a catalog that has U+0004.
pub spec fn has_no_reserved_character(form: [u8]) -> Bool {
  every byte in form { byte != 0 and byte != 4 }
}

pub spec fn fits(forms: [Text], source: Version, language: Language) -> Bool {
  forms.size == (if source.forms.size == 2 { language.plural_forms.size } else { 1 })
    and every form in forms {
      is_visible(form) and has_no_reserved_character(form) and every original in source.forms {
        placeholders.agree(form, original) and outer_breaks_agree(form, original)
      }
    }
}

// Returns none if the forms fit the source.
pub fn misfit(forms: [Text], source: Version, language: Language) -> Misfit? {
  claim (result is none) == fits(forms, source, language)

  needed = if source.forms.size == 1 { 1 } else { language.plural_forms.size }
  if forms.size != needed { return :form_count(needed) }
  form_misfit(forms, source.forms)
}

// A source's own forms have to agree with each other, or no translation could agree with them all.
pub fn source_misfit(forms: SourceForms) -> Misfit? {
  claim if result is none {
    every form in forms { has_no_reserved_character(form) }
  }

  form_misfit(forms, forms)
}

fn form_misfit(forms: [Text], originals: [Text]) -> Misfit? {
  if forms.any(form => is_blank(form)) { return :blank_form }
  if not forms.all(form => originals.all(original => placeholders.are_same(form, original))) {
    return :other_placeholders
  }

  if not forms.all(
    form => originals.all(original => outer_breaks(form) == outer_breaks(original))
  ) {
    return :outer_line_breaks
  }

  if forms.any(form => form.has('\u{0}') or form.has('\u{4}')) { return :reserved_character }
  none
}

fn outer_breaks(text: Str) -> (Bool, Bool) { (text.starts_with("\n"), text.ends_with("\n")) }

fn is_blank(form: Str) -> Bool {
  claim result == not is_visible(form)

  form.chars.all(c => c.is_space() or is_control(c) or unicode.is_default_ignorable(c))
}

// Unicode's category Cc, which never changes.
fn is_control(c: Char) -> Bool { c < ' ' or '\u{7F}' <= c <= '\u{9F}' }
