// How a node keeps its facts on disk. Each write is a record: a checksum, a size, some facts, and
// an end mark.
import bytes
import crc
import ./disk { Disk, Tear }
import ./facts { Fact }

const checksum_bytes = 4
const header_bytes = checksum_bytes + 4

// A torn write stops short or ends in zeros, so it never has this. The checksum alone won't do,
// since some texts have the same one as the zeros that would replace them.
const end_mark: u8 = 0xff

// One write that reached the disk whole.
data Write { record: List<u8>, facts: List<Frozen<Fact>> }

pub type Journal {
  pub readonly disk: Disk = Disk(),
  writes: ProofOnly<List<Write>> = proof_only([]),
  // The writes that returned or were read back, and where they end.
  confirmed: ProofOnly<List<Write>> = proof_only([]),
  confirmed_end: Size = 0,
}
  claim @confirmed.is_prefix_of(@writes) and @confirmed_end == records_of(@confirmed).size
  // The disk has a record of each write, and after those, at most what's left of a torn one.
  claim every write in @writes { is_record_of(write.record, write.facts) }
  claim records_of(@writes).is_prefix_of(@disk.contents)
    and lacks_its_end(@disk.contents[records_of(@writes).size..])

pub fn Journal.new() -> Journal {
  claim result.facts() == []

  Journal {}
}

// Every fact whose write reached the disk whole, in order.
pub spec fn Journal.facts(self) -> [Frozen<Fact>] { facts_of(@writes) }

// The same, but without a write that reached the disk as the power failed, until it's read back.
pub spec fn Journal.confirmed_facts(self) -> [Frozen<Fact>] { facts_of(@confirmed) }

// The disk ends with some or all of a write that lost power, and hasn't been read since.
pub spec fn Journal.needs_recovery(self) -> Bool {
  @disk.contents.size > records_of(@writes).size or @confirmed.size < @writes.size
}

// If this is set, the power fails during the next write.
pub fn Journal.set_tear(edit self, tear: Tear?) {
  claim @facts() == (old self).facts() and @needs_recovery() == (old self).needs_recovery()
  claim @confirmed_facts() == (old self).confirmed_facts()

  @disk.tear = tear
}

pub fn Journal.append(edit self, facts: List<Frozen<Fact>>) {
  // A record that came after a torn one couldn't be found.
  proved require not @needs_recovery()
  claim if succeeds {
    @facts() == (old self).facts() + facts and not @needs_recovery()
  }

  // If the power fails, the write is all there or all gone.
  claim @facts() == (old self).facts() + facts or @facts() == (old self).facts()
  claim if fails { @confirmed_facts() == (old self).facts() }

  record = record_for(facts)
  spec write = Write { record, facts }
  @writes = proof_only(if @disk.completes_next_write() { @writes + [write] } else { @writes })
  @disk.append(record)
  @confirmed = proof_only(@writes)
  @confirmed_end = @disk.contents.size
}

// Reads the facts back, and cuts off a torn last record.
pub fn Journal.recover(edit self) -> List<Frozen<Fact>> {
  claim never panics
  claim terminates
  claim result == (old self).facts()
  claim @facts() == (old self).facts() and not @needs_recovery()

  @confirmed = proof_only([])
  @confirmed_end = 0
  @recover_unconfirmed()
}

// The same, for just what comes after the confirmed writes.
pub fn Journal.recover_unconfirmed(edit self) -> List<Frozen<Fact>> {
  claim never panics
  claim terminates
  claim (old self).confirmed_facts() + result == (old self).facts()
  claim @facts() == (old self).facts() and not @needs_recovery()

  var facts = List<Frozen<Fact>>(), end = @confirmed_end
  spec var done: Int = @confirmed.size
  loop {
    invariant end == records_of(@writes[..done]).size and end <= @disk.contents.size
    invariant @confirmed_facts() + facts == facts_of(@writes[..done])
    decreases @disk.contents.size - end

    proof next_record_is_found(@disk.contents, @writes, done)
    body = first_body(@disk.contents[end..]) else break
    written = bytes.try_decode<List<Frozen<Fact>>>(body) else panic("an intact record holds facts")
    facts.append(written)
    end += header_bytes + body.size + 1
    spec done += 1
  }

  @disk.truncate(end)
  @confirmed = proof_only(@writes)
  @confirmed_end = end
  facts
}

fn record_for(facts: List<Frozen<Fact>>) -> List<u8> {
  claim is_record_of(result, facts)

  body = bytes.encode(facts)

  // The checksum covers the size too.
  checked = concat([u32(body.size).le_bytes(), body])
  concat([crc.crc32(0, checked).le_bytes(), checked, [end_mark]])
}

fn first_body(records: [u8]) -> [u8]? {
  claim if starts_whole(records) {
    result == records[header_bytes..mark_at(records)]
  } else {
    result is none
  }

  checksum = try records.le32(0)
  end = header_bytes + Int(try records.le32(checksum_bytes))
  if records.get(end) != end_mark { return none }
  if crc.crc32(0, records[checksum_bytes..end]) != checksum { return none }
  records[header_bytes..end]
}

spec fn facts_of(writes: [Write]) -> [Frozen<Fact>] {
  last = writes.last() else return []
  facts_of(writes[..writes.size - 1]) + last.facts
}

spec fn records_of(writes: [Write]) -> [u8] { writes.flat_map(write => write.record) }

// Where the first record's header says that its end mark is.
spec fn mark_at(records: [u8]) -> Int {
  claim result >= header_bytes

  if records.size < header_bytes { return header_bytes }
  header_bytes + little_endian(records[checksum_bytes..header_bytes])
}

spec fn lacks_its_end(records: [u8]) -> Bool { records.get(mark_at(records)) != end_mark }

spec fn starts_whole(records: [u8]) -> Bool {
  not lacks_its_end(records)
    and little_endian(records[..checksum_bytes])
      == crc.crc32_of(0, records[checksum_bytes..mark_at(records)])
}

spec fn is_record_of(record: [u8], facts: List<Frozen<Fact>>) -> Bool {
  starts_whole(record)
    and record.size == mark_at(record) + 1
    and bytes.spells(record[header_bytes..mark_at(record)], facts)
}

// After some of the records comes the next one, unless that was all of them.
proof fn next_record_is_found(contents: [u8], writes: [Write], done: Int) {
  require every write in writes { is_record_of(write.record, write.facts) }
  require records_of(writes).is_prefix_of(contents)
    and lacks_its_end(contents[records_of(writes).size..])
  require 0 <= done <= writes.size

  spec start = records_of(writes[..done]).size
  claim start <= contents.size
  claim starts_whole(contents[start..]) == (done < writes.size)
  claim if done < writes.size {
    bytes.spells(contents[start..][header_bytes..mark_at(contents[start..])], writes[done].facts)
      and records_of(writes[..done + 1]).size == start + mark_at(contents[start..]) + 1
  }

  if done < writes.size {
    prove writes == writes[..done] + [writes[done]] + writes[done + 1..]
  }
}
