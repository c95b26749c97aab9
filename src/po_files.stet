// The PO files that a script names. A script comes from whoever runs the program, so it may name
// any path, as a command line may.
import io
import system
import ./po { Entry }
import ./po_reader { Malformed }
import ./wording { Language }

pub data MalformedFile { file: Text, fault: Malformed }
pub data WrongLanguage { file: Text, found: Text, wanted: Text }

// If a language is given, a file whose header names another can't be used.
pub fn load(file: Str, language: Language?) -> List<Entry> {
  contents = io.reader(system.any_path(file)).read_all()
  parsed = po_reader.parse(contents) catch fault { fail MalformedFile { file, fault } }
  if language?.code is some(wanted)
      and parsed.language() is some(found)
      and not base_of(found).equals_no_case_ascii(base_of(wanted)) {
    fail WrongLanguage { file, found, wanted }
  }

  parsed.entries
}

const code_separators = ascii_set("_-.@")

// A language's code without its region, script, encoding or modifier.
fn base_of(code: Str) -> Str { code.split_in(code_separators)[0] }

// The file is replaced whole or not at all.
pub fn save(file: Str, text: Str) { io.save_or_print(system.any_path(file), add => add(text)) }
