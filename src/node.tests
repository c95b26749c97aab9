import ./disk { PowerLoss, Tear }

fn keys(node: Node) -> List<Text> { node.replica.project.labels().map(label => copy label.text) }

test "a restarted node has what it made and what it received, and its clock goes on" {
  var anns_log = Journal(), bos_log = Journal()
  var ann = Node.start("ann", edit anns_log), bo = Node.start("bo", edit bos_log)
  _ = ann.perform(edit anns_log, :add("open", ["Open"]))
  reply = ann.receive(edit anns_log, bo.greeting(), 9) else panic("bo lacks a fact")
  expect bo.receive(edit bos_log, reply, 9) is none
  _ = bo.perform(edit bos_log, :add("quit", ["Quit"]))

  bo = Node.start("bo", edit bos_log)
  expect keys(bo) == ["open", "quit"]
  expect bo.perform(edit bos_log, :change("open", :remove)).stamp.time == 3
}

test "an edit that the power cuts short is never sent, and may or may not survive" {
  var log = Journal()
  var ann = Node.start("ann", edit log)
  is_complete = each(false, true)
  log.set_tear(Tear { written: if is_complete { 100 } else { 50 }, is_zero_filled: true })
  expect ann.perform(edit log, :add("open", ["Open"])) fails PowerLoss {}
  expect ann.receive(edit log, :summary(Map()), 9) is none
  expect keys(Node.start("ann", edit log)).has("open") == is_complete
}

test "a refused edit and a repeated message write nothing" {
  var log = Journal()
  var ann = Node.start("ann", edit log)
  fact = ann.perform(edit log, :add("open", ["Open"]))
  size = log.disk.contents.size
  expect ann.perform(edit log, :add("open", ["Open"])) fails edits.Refusal.key_in_use
  expect ann.receive(edit log, :facts([fact]), 9) is none
  expect log.disk.contents.size == size
}
