// The entries of a gettext PO file, and how a catalog is written as one.
import ./catalog { catalog }
import ./po_strings { quoted }
import ./project { Project }
import ./wording { Language, Name, SourceForms }

pub data Entry { key: Name, source: SourceForms, forms: List<Text>, is_fuzzy: Bool = false }

// `formula` tells gettext which of the language's plural forms a number takes.
pub fn export(project: Project, language: Language, formula: Str) -> Text {
  file_text(shipped_entries(project, language), language, formula)
}

fn shipped_entries(project: Project, language: Language) -> List<Entry> {
  claim result.size == catalog(project, language).size
    and every i, shipped in catalog(project, language) {
      result[i].key == shipped.key
        and result[i].source == shipped.wording.source.forms
        and result[i].forms == shipped.wording.forms
    }

  catalog(project, language).map(shipped => {
    Entry { key: shipped.key, source: shipped.wording.source.forms, forms: shipped.wording.forms }
  })
}

pub fn file_text(entries: [Entry], language: Language, formula: Str) -> Text {
  header: List<Text> = [
    "Language: {language.code}",
    "MIME-Version: 1.0",
    "Content-Type: text/plain; charset=UTF-8",
    "Content-Transfer-Encoding: 8bit",
    "Plural-Forms: nplurals={language.plural_forms.size}; plural={formula};",
  ]
  var text = field("msgid", "") + field("msgstr", "")
  for line in header { text.add("{quoted("{line}\n")}\n") }
  for entry in entries { text.add("\n{entry_text(entry)}") }
  text
}

fn entry_text(entry: Entry) -> Text {
  var text = field("msgctxt", entry.key) + field("msgid", entry.source[0])
  plural = entry.source.get(1) else return text + field("msgstr", entry.forms[0])
  text.add(field("msgid_plural", plural))
  for i, form in entry.forms { text.add(field("msgstr[{i}]", form)) }
  text
}

fn field(keyword: Str, value: Str) -> Text { "{keyword} {quoted(value)}\n" }
