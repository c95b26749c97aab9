import ./edits
import ./wording

const ann = 0
const bo = 1
const cy = 2

fn trio(seed: Int = 1) -> Network { Network(["ann", "bo", "cy"], seed) }

fn Network.add(edit self, id: NodeId, key: wording.Name) { _ = @perform(id, :add(key, ["Text"])) }

fn Network.keys(self, id: NodeId) -> List<Text> {
  @node(id).replica.project.labels().map(label => copy label.text)
}

test "work that's done offline reaches the others once the node is back" {
  var network = trio()
  network.set_online(ann, false)
  network.add(ann, "a")
  network.add(bo, "b")
  network.settle()
  expect network.keys(ann) == ["a"]
  expect network.keys(cy) == ["b"]

  network.set_online(ann, true)
  network.settle()
  expect network.keys(each(ann, bo, cy)) == ["a", "b"]
}

test "a node passes on what it got from one that never returns" {
  var network = trio()
  network.conditions.batch = 1
  network.set_online(ann, false)
  network.add(ann, "a")
  network.add(ann, "b")
  network.sync(ann, bo)
  network.crash(ann)
  network.settle()
  expect network.keys(cy) == ["a", "b"]
  expect network.add(ann, "c") fails Outage.down("ann")
}

test "a planned tear waits for a write, and then keeps the node down" {
  var network = trio()
  network.tear_next_write(bo, 50)
  expect network.perform(bo, :change("a", :remove)) fails edits.Refusal.no_such_string
  network.add(ann, "a")
  expect network.sync(ann, bo) fails Outage.lost_power("bo")
  network.settle()
  expect network.keys(bo) fails Outage.down("bo")

  network.restart(bo)
  expect network.keys(bo).is_empty()
  network.settle()
  expect network.keys(bo) == ["a"]
}

test "every kind of fault at once delays the facts, and loses none" (seed: Int) {
  var network = trio(seed)
  for i in 0..9 { network.add(i % 3, "k{i}") }
  network.conditions = Conditions { loss: 50, duplicates: 50, delay: 9, crashes: 100, batch: 2 }
  network.settle()
  expect [ann, bo, cy].all(id => network.keys(id).size == 9)
  expect network.tally.crashes > 0
}

test "settling gives up if nothing gets through, and is immediate for one node" {
  var network = Network(["ann", "bo"], 1)
  network.add(ann, "a")
  network.conditions.loss = 100
  expect network.settle() fails NotSettled {}
  expect network.tally.lost == network.tally.sent

  var alone = Network(["ann"], 1)
  alone.tick()
  alone.settle()
  expect alone.now == 1 and alone.tally.sent == 0
}

test "settling goes on while facts arrive, even if the power fails during every write" {
  var network = Network(["ann", "bo"], 1)
  for i in 0..300 { network.add(ann, "k{i}") }
  network.conditions = Conditions { loss: 90, crashes: 100, batch: 1 }
  network.settle()
  expect network.keys(bo).size == 300
  expect network.now > patience_ticks
}

// How many facts the nodes would have between them, if they all started again from their disks.
fn Network.saved_count(self) -> Int {
  @machines.sum(machine => {
    var journal = copy machine.journal
    Node.start(machine.name, edit journal).replica.by_author.values().sum(made => made.size)
  })
}

type Patience = Int where 1 <= it <= 30

test "settling gives up exactly when no node has saved anything new for that long" (
  seed: Int,
  loss: Percent,
  crashes: Percent,
  planned_tear: Percent?,
  patience: Patience,
) {
  var network = trio(seed)
  for i in 0..6 { network.add(i % 3, "k{i}") }
  network.conditions = Conditions { loss, crashes, duplicates: 20, delay: 2, batch: 1 }
  if planned_tear is some(written) { network.tear_next_write(cy, written) }

  // A copy has the same luck, so it can be watched a tick at a time.
  var watched = copy network, quiet_ticks = 0
  while not watched.is_settled() and quiet_ticks < patience {
    before = watched.saved_count()
    watched.tick()
    quiet_ticks = if watched.saved_count() > before { 0 } else { quiet_ticks + 1 }
  }

  if watched.is_settled() {
    network.settle(patience)
  } else {
    expect network.settle(patience) fails NotSettled {}
  }

  expect network.now == watched.now
}

test "a node that reboots by itself is just what starting from its disk gives" (
  seed: Int,
  crashes: Percent,
) {
  var network = trio(seed)
  network.conditions = Conditions { loss: 20, duplicates: 20, delay: 2, crashes, batch: 2 }
  for i in 0..40 {
    network.add(i % 3, "k{i}") catch Outage(_) {}
    network.tick()
    for machine in network.machines {
      :up(node) = machine.state else continue
      var journal = copy machine.journal
      expect node == Node.start(machine.name, edit journal)
      expect journal.disk.contents == machine.journal.disk.contents
    }
  }
}
