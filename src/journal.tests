import ./disk { PowerLoss, Tear }
import ./samples { stamp, string_facts }

test "any facts read back as they were written" (first: List<Fact>, second: List<Fact>) {
  var log = Journal()
  log.append(first.map(fact => Frozen.of(fact)))
  log.append(second.map(fact => Frozen.of(fact)))
  expect log.recover().map(fact => copy fact.value) == first + second
}

test "a torn write is all there or all gone, and spoils no write before or after it" {
  before = string_facts(stamp(1), "save", "Save", "Speichern")
  torn = string_facts(stamp(4), "open", "Open", "Öffnen")
  after = string_facts(stamp(7), "quit", "Quit", none)
  var log = Journal()
  log.append(before)

  tear = Tear { written: each(0..=100), is_zero_filled: each(false, true) }
  log.set_tear(tear)
  expect log.append(torn) fails PowerLoss {}
  survivors = if tear.written == 100 { before + torn } else { before }
  if each(false, true) {
    expect log.recover() == survivors
  } else {
    expect before + log.recover_unconfirmed() == survivors
  }

  log.append(after)
  expect log.recover() == survivors + after
}

// Zeros in place of "ahbtacsu" and the rest of its fact leave the checksum as it was.
test "a torn write is gone even if its checksum matches" {
  var log = Journal()
  log.set_tear(Tear { written: each(0..100), is_zero_filled: true })
  expect log.append(string_facts(stamp(1), "open", "Open ahbtacsu", none)) fails PowerLoss {}
  expect log.recover() == []
}

test "a record with a damaged byte isn't read" {
  var written = Journal(), damaged = Journal()
  written.append(string_facts(stamp(1), "open", "Open", none))
  var contents = copy written.disk.contents
  contents[each(0..contents.size)] ^= 1
  damaged.disk.append(contents)
  expect damaged.recover() == []
}
