// A simulated disk with one file. A write that returns is durable, and a power loss can tear one.

pub type Percent = Int where 0 <= it <= 100

// How much of the interrupted write reaches the disk, and whether the file grows to its full size
// anyway, with zeros for the rest.
pub data Tear { kept: Percent, is_zero_filled: Bool }

pub data PowerLoss {}

pub type Disk {
  pub readonly contents: List<u8> = [],
  // If this is set, the power fails during the next write.
  pub tear: Tear? = none,
}

pub fn Disk.new() -> Disk { Disk {} }

pub spec fn Disk.keeps_next_write(self) -> Bool { @tear is none or @tear?.kept == 100 }

pub fn Disk.append(edit self, data: [u8]) {
  tear = @tear.take() else return @contents.extend(data)
  kept = data.size * tear.kept / 100
  @contents.extend(data[..kept])
  if tear.is_zero_filled { @contents.grow_by(data.size - kept, 0) }
  fail PowerLoss {}
}

pub fn Disk.truncate(edit self, size: Size) { @contents.truncate(size) }
