// Several nodes on a simulated network, which loses, repeats and reorders messages, and cuts the
// power as they write. The seed decides every fault, so a run can be repeated exactly.
import random
import ./disk { Percent, PowerLoss, Tear }
import ./edits { Request }
import ./facts { Fact }
import ./journal { Journal }
import ./node { Message, Node, has_lost_nothing, is_saved }
import ./replica { BatchSize }

const max_reboot_ticks = 5

// `settle` gives up if this long goes by with nothing new reaching any node.
pub const patience_ticks = 100_000

pub data Conditions {
  loss: Percent = 0,
  duplicates: Percent = 0,
  delay: Size = 0,         // The most extra ticks that a message takes.
  crashes: Percent = 0,    // The chance that the power fails during a write.
  batch: BatchSize = 500,  // The most facts in one message.
}

pub data Tally { sent: Int = 0, lost: Int = 0, crashes: Int = 0 }

pub type Outage = down(name: Text) | lost_power(name: Text)
pub data NotSettled {}

// A node's position among the names that the network was made with.
pub type NodeId = Size

// A crash loses all but the disk. A node that's stopped stays down until it's restarted.
type State = up(Node) | rebooting(until: Int) | stopped

data Machine {
  name: Text,
  journal: Journal,
  state: State,
  is_online: Bool = true,
  planned_tear: Tear? = none,
}

data Packet { from: NodeId, to: NodeId, message: Message }

pub type Network {
  pub conditions: Conditions = Conditions {},
  pub readonly tally: Tally = Tally {},
  pub readonly now: Int = 0,
  machines: List<Machine>,
  arriving_at: Map<Int, List<Packet>> = Map(),
  last_write_at: Int = 0,
  rng: random.Rng,
}
  // A node that's running has what's on its disk, and nothing else.
  claim every machine in @machines {
    if machine.state is :up(node) {
      node.name == machine.name and node.is_saved_in(machine.journal)
    }
  }
  // Whatever crashes, and whatever is sent, no node loses a fact that it has saved.
  claim every method {
    @machines.size == old @machines.size and every id in 0..@machines.size {
      has_lost_nothing(@machines[id].journal, (old @machines)[id].journal)
    }
  }

pub spec fn Network.has_saved(self, id: NodeId, fact: Frozen<Fact>) -> Bool {
  @machines.get(id) is some(machine) and is_saved(fact, machine.journal)
}

pub fn Network.new(names: [Text], seed: Int) -> Network {
  machines = names.map(name => {
    var journal = Journal()
    state: State = :up(Node.start(name, edit journal))
    Machine { name, journal, state }
  })

  Network { machines, rng: random.new(seed) }
}

pub fn Network.node(self, id: NodeId) -> read Node {
  claim if succeeds {
    every fact: Frozen<Fact> { result.replica.holds(fact) == @has_saved(id, fact) }
  }

  :up(node) = @machines[id].state else fail Outage.down(@machines[id].name)
  node
}

pub fn Network.set_online(edit self, id: NodeId, is_online: Bool) {
  @machines[id].is_online = is_online
}

pub fn Network.crash(edit self, id: NodeId) {
  if @machines[id].state is :up(_) { @tally.crashes += 1 }
  @machines[id].state = :stopped
}

// The node will crash during its next write, and stay down.
pub fn Network.tear_next_write(edit self, id: NodeId, kept: Percent) {
  @machines[id].planned_tear = Tear { kept, is_zero_filled: false }
}

pub fn Network.restart(edit self, id: NodeId) {
  edit machine = @machines[id]
  machine.state = :up(Node.start(machine.name, edit machine.journal))
}

pub fn Network.perform(edit self, id: NodeId, request: Request) -> Frozen<Fact> {
  // An edit is saved by the time that it's confirmed.
  claim if succeeds { @has_saved(id, result) }

  @on_node(id, (edit node, edit journal) => node.perform(edit journal, request))
}

// Two nodes exchange all that they have over a link of their own, even if they're offline.
pub fn Network.sync(edit self, a: NodeId, b: NodeId) {
  for (asker, giver) in [(a, b), (b, a)] {
    while @deliver(giver, @node(asker).greeting()) is some(reply) { _ = @deliver(asker, reply) }
  }
}

pub fn Network.tick(edit self) {
  @now += 1
  for id in 0..@machines.size {
    if @machines[id].state is :rebooting(until) and until <= @now { @restart(id) }
    if @machines.size > 1 and @machines[id].is_online and @machines[id].state is :up(node) {
      peer = (id + 1 + @rng.below(@machines.size - 1)) % @machines.size
      @send(Packet { from: id, to: peer, message: node.greeting() })
    }
  }

  for packet in @arriving_at.swap_remove(@now) else [] { @arrive(packet) }
}

// Runs until every node that's online and not stopped has the same facts.
pub fn Network.settle(edit self) {
  @last_write_at = @now
  while not @is_settled() {
    if @now - @last_write_at >= patience_ticks { fail NotSettled {} }
    @tick()
  }
}

fn Network.is_settled(self) -> Bool {
  var summaries = List<replica.Summary>()
  for machine in @machines {
    if not machine.is_online { continue }
    match machine.state {
      :up(node) => summaries.push(node.replica.summary())
      :rebooting(_) => return false
      :stopped => {}
    }
  }

  summaries.all(summary => summary == summaries[0])
}

fn Network.send(edit self, packet: Packet) {
  for _ in 0..(if @happens(@conditions.duplicates) { 2 } else { 1 }) {
    @tally.sent += 1
    if @happens(@conditions.loss) {
      @tally.lost += 1
      continue
    }

    arrival = @now + 1 + @rng.between(0, @conditions.delay)
    @arriving_at.get_or_insert(arrival, []).push(packet)
  }
}

fn Network.arrive(edit self, packet: Packet) {
  if not @machines[packet.to].is_online or @machines[packet.to].state is not :up(_) {
    @tally.lost += 1
    return
  }

  reply = @deliver(packet.to, packet.message) catch e {
    match e {
      :lost_power(_) => return  // The node will ask for these facts again once it's back.
      :down(_) => panic("the node was up a moment ago")
    }
  }

  if reply is some(message) { @send(Packet { from: packet.to, to: packet.from, message }) }
}

fn Network.deliver(edit self, to: NodeId, message: Message) -> Message? {
  limit = @conditions.batch
  @on_node(to, (edit node, edit journal) => node.receive(edit journal, message, limit))
}

// Has a node do something, during which its power may fail.
fn Network.on_node<R: Owned, E>(
  edit self,
  id: NodeId,
  work: fn(edit Node, edit Journal) -> R fails PowerLoss | E,
) -> R {
  tear = @machines[id].planned_tear else @random_tear()
  edit machine = @machines[id]
  machine.journal.set_tear(tear)
  :up(node) = edit machine.state else fail Outage.down(machine.name)
  size_before = machine.journal.disk.contents.size
  result = work(edit node, edit machine.journal) catch PowerLoss(_) {
    @tally.crashes += 1
    machine.state = match machine.planned_tear.take() {
      some(_) => :stopped
      none => :rebooting(@now + @rng.between(1, max_reboot_ticks))
    }

    fail Outage.lost_power(machine.name)
  }

  if machine.journal.disk.contents.size > size_before { @last_write_at = @now }
  result
}

fn Network.random_tear(edit self) -> Tear? {
  if not @happens(@conditions.crashes) { return none }

  // A write that's complete but unconfirmed is a case of its own, so it's made common.
  Tear { kept: if @happens(25) { 100 } else { @rng.below(100) }, is_zero_filled: @happens(50) }
}

fn Network.happens(edit self, chance: Percent) -> Bool { @rng.below(100) < chance }
