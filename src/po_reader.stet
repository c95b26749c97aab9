// Reads a PO file: first its lines into fields, and then those into entries.
import ./po { Entry }
import ./po_strings { unquoted }
import ./wording { Name, SourceForms }

pub data Malformed { line_number: Int, message: Text }

// `entries` are in file order, without the header and the obsolete ones.
pub data Parsed { header: Text?, entries: List<Entry> }

// The language that the header names, unless that's missing or empty.
pub fn Parsed.language(self) -> Str? {
  line = try (try @header).split('\n').first_where(line => line.starts_with("Language:"))
  value = line.trim_prefix("Language:").trim()
  if value.is_empty() { none } else { value }
}

pub fn parse(contents: [u8]) -> Parsed {
  var lexer = Lexer {}, line_number = 0
  for line in (contents.strip_prefix("\u{FEFF}") else contents).split('\n') {
    line_number += 1
    lexer.add_line(line, line_number)
  }

  var parser = Parser { fields: lexer.fields }
  parser.file()
}

// A keyword and its strings, joined. `is_fuzzy` says whether that flag came just before it.
data Field { keyword: Text, line_number: Int, is_fuzzy: Bool, text: Text? = none }

fn Field.malformed(self, message: Str) -> Malformed {
  Malformed { line_number: @line_number, message }
}

type Lexer { fields: List<Field> = [], is_fuzzy: Bool = false, is_in_field: Bool = false }

fn Lexer.add_line(edit self, line: [u8], line_number: Int) {
  var rest = line.utf8() else fail Malformed { line_number, message: "the line isn't UTF-8" }
  loop {
    rest = rest.trim_start()
    match rest.get(0) else return {
      '#' => return @add_comment(rest)
      '"' => rest = @add_string(rest, line_number)
      else => rest = @add_keyword(rest, line_number)
    }
  }
}

const flag_separators = ascii_set(", \t\r")

fn Lexer.add_comment(edit self, comment: Str) {
  @is_in_field = false
  if comment.starts_with("#~") {
    @is_fuzzy = false  // Any flag belonged to this obsolete entry, and not to the next one.
  } else if comment.strip_prefix("#,") is some(flags)
      and flags.split_in(flag_separators).has("fuzzy") {
    @is_fuzzy = true
  }
}

// Returns the rest of the line.
fn Lexer.add_string(edit self, line: Str, line_number: Int) -> Str {
  from line

  if not @is_in_field {
    fail Malformed { line_number, message: "a string has no keyword" }
  }

  (piece, end) = unquoted(line) catch e { fail Malformed { line_number, message: e.message } }
  edit field = @fields[@fields.size - 1]
  if edit field.text is some(text) { text.add(piece) } else { field.text = piece }
  line[end..]
}

const keyword_bytes = ascii_set_where(c => c is 'a'..='z' | '0'..='9' | '_' | '[' | ']')

// Returns the rest of the line.
fn Lexer.add_keyword(edit self, line: Str, line_number: Int) -> Str {
  from line

  keyword = line[..line.skip(0, keyword_bytes)]
  if not (keyword is "msgctxt" | "msgid" | "msgid_plural" or keyword.starts_with("msgstr")) {
    fail Malformed { line_number, message: "expected a keyword, a string or a comment" }
  }

  @fields.push(Field { keyword, line_number, is_fuzzy: @is_fuzzy })
  @is_fuzzy = false
  @is_in_field = true
  line[keyword.size..]
}

type Parser { fields: List<Field>, at: Size = 0 }

fn Parser.file(edit self) -> Parsed {
  var entries = List<Entry>(), keys = Set<Text>(), header: Text? = none
  while @at < @fields.size {
    start = @at
    context: Text? = if @is_at("msgctxt") { @text_of("msgctxt") } else { none }
    source = @source()
    forms = @forms(is_plural: source.size == 2)
    if context is none and source == [""] and header is none {
      header = forms[0]
      continue
    }

    first = @fields[start]
    word = context else fail first.malformed("an entry needs a key, as its msgctxt")
    key = Name.of(word)
      else fail first.malformed("a key is made of ASCII letters, digits and ._-@/")
    if not keys.add(key) { fail first.malformed("the key {key} is repeated") }
    is_fuzzy = @fields[start..@at].any(field => field.is_fuzzy)
    entries.push(Entry { key, source, forms, is_fuzzy })
  }

  Parsed { header, entries }
}

fn Parser.source(edit self) -> SourceForms {
  singular = @text_of("msgid")
  if @is_at("msgid_plural") { [singular, @text_of("msgid_plural")] } else { [singular] }
}

fn Parser.forms(edit self, is_plural: Bool) -> List<Text> {
  var forms = List<Text>()
  while @fields.get(@at) is some(field) and field.keyword.starts_with("msgstr") {
    if not is_plural and forms.size == 1 {
      fail field.malformed("the entry already has its msgstr")
    }

    forms.push(@text_of(if is_plural { "msgstr[{forms.size}]" } else { "msgstr" }))
  }

  if forms.is_empty() { fail @fields[@at - 1].malformed("the entry has no msgstr") }
  forms
}

fn Parser.is_at(self, keyword: Str) -> Bool { @fields.get(@at)?.keyword == keyword }

// Takes the next field, which has to have this keyword.
fn Parser.text_of(edit self, keyword: Str) -> Text {
  field = @fields.get(@at) else fail @fields[@at - 1].malformed("the entry has no {keyword}")
  if field.keyword != keyword { fail field.malformed("expected {keyword}") }
  @at += 1
  field.text else fail field.malformed("{keyword} needs a string")
}
