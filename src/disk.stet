// A simulated disk with one file. A write that returns is durable, and a power loss can tear one.

pub type Percent = Int where 0 <= it <= 100

// How much of the interrupted write reaches the disk, and whether the file grows to its full size
// anyway, with zeros for the rest.
pub data Tear { written: Percent, is_zero_filled: Bool }

pub data PowerLoss {}

pub type Disk {
  pub readonly contents: List<u8> = [],
  // If this is set, the power fails during the next write.
  pub tear: Tear? = none,
}

pub fn Disk.new() -> Disk { Disk {} }

pub spec fn Disk.completes_next_write(self) -> Bool { @tear is none or @tear?.written == 100 }

pub fn Disk.append(edit self, data: [u8]) {
  tear = @tear.take() else return @contents.extend(data)
  end = data.size * tear.written / 100
  @contents.extend(data[..end])
  if tear.is_zero_filled { @contents.grow_by(data.size - end, 0) }
  fail PowerLoss {}
}

pub fn Disk.truncate(edit self, size: Size) { @contents.truncate(size) }
