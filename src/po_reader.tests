import ./po { file_text }
import ./samples { german }

const open = Entry { key: "open", source: ["Open"], forms: ["Öffnen"] }
const open_text = "msgctxt \"open\"\nmsgid \"Open\"\nmsgstr \"Öffnen\""

// To keep each file on one line here, | stands for a line break.
fn file(lines: Str) -> Text { lines.replace("|", "\n") }

expect parse(each("", "\u{FEFF}", "\r\n# Hi\n", "msgid \"\"\nmsgstr \"Language: de\"")).entries
  == []

test "strings may be continued, and laid out in any way that gettext allows" {
  lines = each(
    `msgctxt "op"|"en"|msgid ""|"Open"|""|msgstr "Öff"||"nen"|`,
    `  msgctxt"open"  |msgid|  "Op" "en" # Why not?|# Or here.|msgstr "Öffnen"`,
    `msgctxt "open" msgid "Open" msgstr "Öffnen"|msgid ""|msgstr "A late header"`,
  )
  expect parse(each("", "\u{FEFF}") + lines.replace("|", each("\n", "\r\n"))).entries == [open]
}

test "an entry with a key isn't the header, and a # in a string isn't a comment" {
  expect parse(file(`msgctxt "a"|msgid ""|msgstr " #, fuzzy "|`) + open_text).entries
    == [Entry { key: "a", source: [""], forms: [" #, fuzzy "] }, open]
}

test "only the header names a language, and only in its first Language line" {
  lines = each(
    `msgctxt "a"|msgid ""|msgstr "Language: pl"`,
    `msgid ""|msgstr "Language-Team: pl\n"`,
    `msgid ""|msgstr "Language:\nLanguage: pl\n"`,
  )
  parsed = parse(file(lines))
  expect parsed.language() is none
}

fn is_fuzzy_after(lines: Str) -> Bool {
  entries = parse("{file(lines)}\n{open_text}").entries
  entries[entries.size - 1].is_fuzzy
}

test is_fuzzy_after {
  `#, fuzzy`                                  => true
  `#,c-format,fuzzy,no-wrap`                  => true
  `#, fuzzy|#, c-format||#: a.c:1`            => true
  `#~ msgid "A"|#~ msgstr "B"|#, fuzzy`       => true
  `# fuzzy|#. fuzzy|#, not-fuzzy`             => false
  `#, fuzzy|msgid ""|msgstr ""`               => false
  `#, fuzzy|#~ msgid "A"|#~ msgstr "B"`       => false
  `#, fuzzy|msgctxt "a"|msgid "A"|msgstr "B"` => false
}

fn fault_in(lines: [u8]) -> Text {
  _ = parse(lines.replace("|", "\n")) catch e { return "{e.line_number}: {e.message}" }
  "none"
}

test fault_in {
  `|msgid "A"|msgstr ""`                      => "2: an entry needs a key, as its msgctxt"
  `msgid ""|msgstr ""|msgid ""|msgstr ""`     => "3: an entry needs a key, as its msgctxt"
  `msgctxt "a"|msgid "A|msgstr ""`            => "2: a string isn't closed"
  `msgctxt "a"|msgid "\x41"|msgstr ""`        => "2: a string has an unknown escape"
  `msgctxt "a"|msgid "A" B|msgstr ""`         => "2: expected a keyword, a string or a comment"
  `msgctxt "a"|msgid|msgstr ""`               => "2: msgid needs a string"
  `"A"`                                       => "1: a string has no keyword"
  `msgctxt "a" msgid "A" msgstr ""|#~ msgstr ""|"B"` => "3: a string has no keyword"
  `msgctxt "a"|`                              => "1: the entry has no msgid"
  `msgctxt "a"|msgstr ""`                     => "2: expected msgid"
  `msgctxt "a"|msgid "A"|`                    => "2: the entry has no msgstr"
  `msgctxt "a"|msgid "A"||msgctxt "b"`        => "2: the entry has no msgstr"
  `msgctxt "a"|msgid "A"|msgstr[0] ""`        => "3: expected msgstr"
  `msgctxt "a"|msgid "A"|msgstr ""|msgstr ""` => "4: the entry already has its msgstr"
}

test "plural forms are numbered from 0, in order" {
  plural = `msgctxt "a"|msgid "A"|msgid_plural "As"|`
  expect fault_in(plural + each(`msgstr ""`, `msgstr[1] ""`)) == "4: expected msgstr[0]"
  expect fault_in(plural + `msgstr[0] ""|` + each(`msgstr[0] ""`, `msgstr[2] ""`))
    == "5: expected msgstr[1]"
}

test "a key has to be a name, and come once, even in a fuzzy entry" {
  expect fault_in(
    "#, fuzzy|msgctxt \"{each("", "a b", "open~eve.7", "ö")}\"|msgid \"A\"|msgstr \"\""
  ) == "2: a key is made of ASCII letters, digits and ._-@/"
  expect fault_in("{open_text}|#, fuzzy|{open_text}") == "5: the key open is repeated"
}

expect fault_in(concat([open_text, "|# ", [u8(0xE4)]])) == "4: the line isn't UTF-8"

test "whatever is written reads back byte for byte" (
  a: Text,
  b: Text,
  more: List<Text>,
  formula: Text,
) {
  entries: List<Entry> = [
    Entry { key: "single", source: [a], forms: [b] },
    Entry { key: "plural", source: [b, a], forms: [a] + more },
  ]
  expect parse(file_text(entries, german, formula)).entries == entries
}

test "any two awkward characters read back" {
  awkward = List.filled_by(128, i => Char(u8(i))) + "\u{85}\u{2028}\u{FEFF}😀".char_list()
  forms = awkward.flat_map(a => awkward.map(b => "{a}{b}"))
  entry = Entry { key: "a", source: ["A", "As"], forms }
  expect parse(file_text([entry], german, "0")).entries == [entry]
}

test "a damaged file is read, or refused at one of its lines" (at: u8, cut: u8, junk: List<u8>) {
  whole = file_text(
    [open, Entry { key: "a", source: ["\"\n", "ö"], forms: ["\\", ""] }],
    german,
    "0",
  ).into_bytes()
  start = whole.size - at
  damaged = concat([whole[..start], junk, whole[min(start + cut, whole.size)..]])
  _ = parse(damaged) catch e { expect 1 <= e.line_number <= damaged.split('\n').count() }
}
