// The PO files that a script names. A script comes from whoever runs the program, so it may name
// any path, as a command line may.
import io
import system
import ./po { Entry }
import ./po_reader { Malformed }

pub data MalformedFile { file: Text, fault: Malformed }

pub fn load(file: Str) -> List<Entry> {
  contents = io.reader(system.any_path(file)).read_all()
  po_reader.parse(contents) catch fault { fail MalformedFile { file, fault } }
}

// The file is replaced whole or not at all.
pub fn save(file: Str, text: Str) { io.save_or_print(system.any_path(file), add => add(text)) }
