import ./disk { PowerLoss, Tear }
import ./samples { stamp, string_facts }

test "any facts read back as they were written" (first: List<Fact>, second: List<Fact>) {
  var drive = Disk()
  append(edit drive, first.map(fact => Frozen.of(fact)))
  append(edit drive, second.map(fact => Frozen.of(fact)))
  expect recover(edit drive).map(fact => copy fact.value) == first + second
}

test "a torn write is all there or all gone, and spoils no write before or after it" {
  before = string_facts(stamp(1), "save", "Save", "Speichern")
  torn = string_facts(stamp(4), "open", "Open", "Öffnen")
  after = string_facts(stamp(7), "quit", "Quit", none)
  var drive = Disk()
  append(edit drive, before)

  tear = Tear { kept: each(0..=100), is_zero_filled: each(false, true) }
  drive.tear = tear
  expect append(edit drive, torn) fails PowerLoss {}
  survivors = if tear.kept == 100 { before + torn } else { before }
  expect recover(edit drive) == survivors

  append(edit drive, after)
  expect recover(edit drive) == survivors + after
}
