import ./disk { PowerLoss, Tear }
import ./samples { stamp, string_facts }

test "any facts read back as they were written" (first: List<Fact>, second: List<Fact>) {
  var drive = Disk()
  append(edit drive, first.map(fact => Frozen.of(fact)))
  append(edit drive, second.map(fact => Frozen.of(fact)))
  expect recover(edit drive).map(fact => copy fact.value) == first + second
}

test "a torn write is all there or all gone, and spoils no write before or after it" {
  before = string_facts(stamp(1), "save", "Save", "Speichern")
  torn = string_facts(stamp(4), "open", "Open", "Öffnen")
  after = string_facts(stamp(7), "quit", "Quit", none)
  var drive = Disk()
  append(edit drive, before)

  tear = Tear { kept: each(0..=100), is_zero_filled: each(false, true) }
  drive.tear = tear
  expect append(edit drive, torn) fails PowerLoss {}
  survivors = if tear.kept == 100 { before + torn } else { before }
  expect recover(edit drive) == survivors

  append(edit drive, after)
  expect recover(edit drive) == survivors + after
}

// Zeros in place of "ahbtacsu" and the rest of its fact leave the checksum as it was.
test "a torn write is gone even if its checksum matches" {
  var drive = Disk()
  drive.tear = Tear { kept: each(0..100), is_zero_filled: true }
  expect append(
    edit drive,
    string_facts(stamp(1), "open", "Open ahbtacsu", none),
  ) fails PowerLoss {}
  expect recover(edit drive) == []
}

test "a record with a damaged byte isn't read" {
  var written = Disk(), damaged = Disk()
  append(edit written, string_facts(stamp(1), "open", "Open", none))
  var contents = copy written.contents
  contents[each(0..contents.size)] ^= 1
  damaged.append(contents)
  expect recover(edit damaged) == []
}
