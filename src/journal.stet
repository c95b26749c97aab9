// How a node keeps its facts on disk. Each write is a record: a checksum, a size, some facts, and
// an end mark.
import bytes
import crc
import ./disk { Disk }
import ./facts { Fact }

const checksum_bytes = 4
const header_bytes = checksum_bytes + 4

// A torn write stops short or ends in zeros, so it never has this. The checksum alone won't do,
// since some texts have the same one as the zeros that would replace them.
const end_mark: u8 = 0xff

pub fn append(edit disk: Disk, facts: List<Frozen<Fact>>) {
  body = bytes.encode(facts)

  // The checksum covers the size too, or a run of zeros would pass for an empty record.
  checked = concat([u32(body.size).le_bytes(), body])
  disk.append(concat([crc.crc32(0, checked).le_bytes(), checked, [end_mark]]))
}

// Returns the facts in the order that they were written. A torn last record is cut off, since
// records that were written after it couldn't be found.
pub fn recover(edit disk: Disk) -> List<Frozen<Fact>> {
  var facts = List<Frozen<Fact>>(), end: Size = 0
  while first_body(disk.contents[end..]) is some(body) {
    facts.append(
      bytes.try_decode<List<Frozen<Fact>>>(body) else panic("an intact record holds facts")
    )
    end += header_bytes + body.size + 1
  }

  disk.truncate(end)
  facts
}

fn first_body(records: [u8]) -> [u8]? {
  checksum = try records.le32(0)
  end = header_bytes + Int(try records.le32(checksum_bytes))
  if records.get(end) != end_mark { return none }
  if crc.crc32(0, records[checksum_bytes..end]) != checksum { return none }
  records[header_bytes..end]
}
