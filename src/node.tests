import ./disk { PowerLoss, Tear }

fn keys(node: Node) -> List<Text> { node.replica.project.labels().map(label => copy label.text) }

test "a restarted node has what it made and what it received, and its clock goes on" {
  var anns_disk = Disk(), bos_disk = Disk()
  var ann = Node.start("ann", edit anns_disk), bo = Node.start("bo", edit bos_disk)
  _ = ann.perform(edit anns_disk, :add("open", ["Open"]))
  reply = ann.receive(edit anns_disk, bo.greeting(), 9) else panic("bo lacks a fact")
  expect bo.receive(edit bos_disk, reply, 9) is none
  _ = bo.perform(edit bos_disk, :add("quit", ["Quit"]))

  bo = Node.start("bo", edit bos_disk)
  expect keys(bo) == ["open", "quit"]
  expect bo.perform(edit bos_disk, :change("open", :remove)).stamp.time == 3
}

test "an edit that the power cuts short is never sent, and may or may not survive" {
  var drive = Disk()
  var ann = Node.start("ann", edit drive)
  is_complete = each(false, true)
  drive.tear = Tear { kept: if is_complete { 100 } else { 50 }, is_zero_filled: true }
  expect ann.perform(edit drive, :add("open", ["Open"])) fails PowerLoss {}
  expect ann.receive(edit drive, :summary(Map()), 9) is none
  expect keys(Node.start("ann", edit drive)).has("open") == is_complete
}

test "a refused edit and a repeated message write nothing" {
  var drive = Disk()
  var ann = Node.start("ann", edit drive)
  fact = ann.perform(edit drive, :add("open", ["Open"]))
  size = drive.contents.size
  expect ann.perform(edit drive, :add("open", ["Open"])) fails edits.Refusal.key_in_use
  expect ann.receive(edit drive, :facts([fact]), 9) is none
  expect drive.contents.size == size
}
