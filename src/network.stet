// Several nodes on a simulated network, which loses, repeats and reorders messages, and cuts the
// power as they write. The seed decides every fault, so a run can be repeated exactly.
import random
import ./disk { Percent, PowerLoss, Tear }
import ./edits { Request }
import ./facts { Fact }
import ./journal { Journal }
import ./node { Message, Node, has_lost_nothing, is_saved }
import ./replica { BatchSize, Summary, accepted, are_in_step }

const max_reboot_ticks = 5

// `settle` gives up if this long goes by with nothing new reaching any node.
pub const patience_ticks = 100_000

pub data Conditions {
  loss: Percent = 0,
  duplicates: Percent = 0,
  delay: Size = 0,         // The most extra ticks that a message takes.
  crashes: Percent = 0,    // The chance that the power fails during a write.
  batch: BatchSize = 500,  // The most facts in one message.
}

pub data Tally { sent: Int = 0, lost: Int = 0, crashes: Int = 0 }

pub type Outage = down(name: Text) | lost_power(name: Text)
pub data NotSettled {}

// A node's position among the names that the network was made with.
pub type NodeId = Size

// A crash loses all but the disk. A node that's stopped stays down until it's restarted. One that's
// rebooting is only held on to for `Node.resume`, since a long run has many random crashes.
type State = up(Node) | rebooting(until: Int, Node) | stopped

data Machine {
  name: Text,
  journal: Journal,
  state: State,
  is_online: Bool = true,
  planned_tear: Tear? = none,
}

data Packet { from: NodeId, to: NodeId, message: Message }

pub type Network {
  pub conditions: Conditions = Conditions {},
  pub readonly tally: Tally = Tally {},
  pub readonly now: Int = 0,
  machines: List<Machine>,
  arriving_at: Map<Int, List<Packet>> = Map(),
  last_write_at: Int = 0,
  rng: random.Rng,
}
  claim every machine in @machines { machine.matches_its_disk() }
  // No two nodes share a name, and all that's stored or on its way is just as its author saved it.
  // So nodes never have different facts in the same place of an author's sequence.
  claim every j in 0..@machines.size {
    every i in 0..j { @machines[i].name != @machines[j].name }
  }
  claim every machine in @machines {
    every fact in machine.journal.facts() { is_genuine(fact, @machines) }
  }
  claim every _, packets in @arriving_at {
    every packet in packets { carries_genuine(packet.message, @machines) }
  }
  // No author's clock ever stands still or goes back, even after a crash.
  claim every a: Frozen<Fact> {
    every b: Frozen<Fact> {
      if is_genuine(a, @machines) and is_genuine(b, @machines) { are_in_step(a, b) }
    }
  }
  // Whatever crashes, and whatever is sent, no node loses a fact that it has saved.
  claim every method {
    @machines.size == old @machines.size and every id in 0..@machines.size {
      @machines[id].name == (old @machines)[id].name
        and has_lost_nothing(@machines[id].journal, (old @machines)[id].journal)
    }
  }

// A node that's running has what's on its disk, and nothing else. One that's rebooting has what
// was there before the write that it lost power in.
spec fn Machine.matches_its_disk(self) -> Bool {
  match @state {
    :up(node) => node.name == @name and node.is_saved_in(@journal)
    :rebooting(_, node) => node.name == @name and node.is_confirmed_in(@journal)
    :stopped => true
  }
}

spec fn is_genuine(fact: Frozen<Fact>, machines: [Machine]) -> Bool {
  any machine in machines {
    machine.name == fact.stamp.author and is_saved(fact, machine.journal)
  }
}

spec fn carries_genuine(message: Message, machines: [Machine]) -> Bool {
  every fact: Frozen<Fact> { not message.carries(fact) or is_genuine(fact, machines) }
}

// The nodes that `settle` waits for.
pub spec fn Network.takes_part(self, id: NodeId) -> Bool {
  @machines.get(id) is some(machine) and machine.is_online and machine.state is not :stopped
}

pub spec fn Network.has_saved(self, id: NodeId, fact: Frozen<Fact>) -> Bool {
  @machines.get(id) is some(machine) and is_saved(fact, machine.journal)
}

pub fn Network.new(names: [Text], seed: Int) -> Network {
  require Set.of(names).size == names.size

  Network { machines: names.map(name => Machine(name)), rng: random.new(seed) }
}

fn Machine.new(name: Str) -> Machine {
  claim result.name == name and result.journal.facts() == []
  claim result.matches_its_disk()

  var journal = Journal()
  state: State = :up(Node.start(name, edit journal))
  Machine { name, journal, state }
}

pub fn Network.node(self, id: NodeId) -> read Node {
  claim if succeeds {
    every fact: Frozen<Fact> { result.replica.holds(fact) == @has_saved(id, fact) }
  }

  :up(node) = @machines[id].state else fail Outage.down(@machines[id].name)
  node
}

pub fn Network.set_online(edit self, id: NodeId, is_online: Bool) {
  @machines[id].is_online = is_online
}

pub fn Network.crash(edit self, id: NodeId) {
  if @machines[id].state is :up(_) { @tally.crashes += 1 }
  @machines[id].state = :stopped
}

// The node will crash during its next write, and stay down.
pub fn Network.tear_next_write(edit self, id: NodeId, written: Percent) {
  @machines[id].planned_tear = Tear { written, is_zero_filled: false }
}

pub fn Network.restart(edit self, id: NodeId) {
  edit machine = @machines[id]
  machine.state = :up(Node.start(machine.name, edit machine.journal))
}

fn Network.reboot(edit self, id: NodeId) {
  edit machine = @machines[id]
  :rebooting(_, node) = replace(edit machine.state, :stopped) else panic("it's rebooting")
  machine.state = :up(node.resume(edit machine.journal))
}

pub fn Network.perform(edit self, id: NodeId, request: Request) -> Frozen<Fact> {
  // An edit is saved by the time that it's confirmed.
  claim if succeeds { @has_saved(id, result) }

  tear = @next_tear(id)
  @machines[id].run(
    tear,
    (edit node, edit journal) => node.perform(edit journal, request),
  ) catch PowerLoss(_) {
    @tally.crashes += 1
    fail @machines[id].lose_power(@now, edit @rng)
  }
}

// Two nodes exchange all that they have over a link of their own, even if they're offline.
pub fn Network.sync(edit self, a: NodeId, b: NodeId) {
  for (asker, giver) in [(a, b), (b, a)] {
    while @deliver(giver, @node(asker).greeting()) is some(reply) { _ = @deliver(asker, reply) }
  }
}

pub fn Network.tick(edit self) {
  @now += 1
  for id in 0..@machines.size {
    if @machines[id].state is :rebooting(until, _) and until <= @now { @reboot(id) }
    if @machines.size > 1 and @machines[id].is_online and @machines[id].state is :up(node) {
      peer = (id + 1 + @rng.below(@machines.size - 1)) % @machines.size
      @send(Packet { from: id, to: peer, message: node.greeting() })
    }
  }

  for packet in @arriving_at.swap_remove(@now) else [] { @arrive(packet) }
}

// Runs until every node that's online and not stopped has the same facts.
pub fn Network.settle(edit self, patience: Int = patience_ticks) {
  claim if succeeds { @nodes_have_the_same_facts() }

  @last_write_at = @now
  while not @is_settled() {
    if @now - @last_write_at >= patience { fail NotSettled {} }
    @tick()
  }
}

pub spec fn Network.nodes_have_the_same_facts(self) -> Bool {
  every a in 0..@machines.size {
    every b in 0..@machines.size {
      if @takes_part(a) and @takes_part(b) {
        every fact: Frozen<Fact> { @has_saved(a, fact) == @has_saved(b, fact) }
      }
    }
  }
}

fn Network.is_settled(self) -> Bool {
  claim if result { @nodes_have_the_same_facts() }

  var summaries = List<Summary>()
  for id, machine in @machines {
    invariant every done in 0..id {
      not @takes_part(done)
        or any summary in summaries { is_summary_of(summary, @machines[done].journal) }
    }

    if not machine.is_online { continue }
    match machine.state {
      :up(node) => summaries.push(node.replica.summary())
      :rebooting(_, _) => return false
      :stopped => {}
    }
  }

  proof equal_summaries_mean_equal_facts(self, summaries)
  summaries.all(summary => summary == summaries[0])
}

fn Network.send(edit self, packet: Packet) {
  proved require carries_genuine(packet.message, @machines)

  for _ in 0..(if @happens(@conditions.duplicates) { 2 } else { 1 }) {
    @tally.sent += 1
    if @happens(@conditions.loss) {
      @tally.lost += 1
      continue
    }

    arrival = @now + 1 + @rng.between(0, @conditions.delay)
    @arriving_at.get_or_insert(arrival, []).push(packet)
  }
}

fn Network.arrive(edit self, packet: Packet) {
  proved require carries_genuine(packet.message, @machines)

  if not @machines[packet.to].is_online or @machines[packet.to].state is not :up(_) {
    @tally.lost += 1
    return
  }

  reply = @deliver(packet.to, packet.message) catch e {
    match e {
      :lost_power(_) => return  // The node will ask for these facts again once it's back.
      :down(_) => panic("the node was up a moment ago")
    }
  }

  if reply is some(message) { @send(Packet { from: packet.to, to: packet.from, message }) }
}

fn Network.deliver(edit self, to: NodeId, message: Message) -> Message? {
  proved require carries_genuine(message, @machines)
  claim if succeeds and result is some(reply) { carries_genuine(reply, @machines) }

  (limit, tear) = (@conditions.batch, @next_tear(to))
  size_before = @machines[to].journal.disk.contents.size
  reply = @machines[to].receive(tear, message, limit) catch PowerLoss(_) {
    // A write that's complete survives, so its facts have arrived.
    if tear?.written == 100 { @last_write_at = @now }
    @tally.crashes += 1
    fail @machines[to].lose_power(@now, edit @rng)
  }

  if @machines[to].journal.disk.contents.size > size_before { @last_write_at = @now }
  reply
}

fn Machine.receive(edit self, tear: Tear?, message: Message, limit: BatchSize) -> Message? {
  proved require @matches_its_disk()
  proved require if @state is :up(node) and message is :facts(facts) {
    node.replica.can_take(facts)
  }

  claim @name == old @name and has_lost_nothing(@journal, old @journal)
  claim every fact in @journal.facts() { (old @journal).facts().has(fact) or message.carries(fact) }
  claim if fails PowerLoss {
    @state is :up(node) and node.name == @name and node.is_confirmed_in(@journal)
  } else {
    @matches_its_disk()
  }

  claim if succeeds and result is some(reply) {
    every fact: Frozen<Fact> { not reply.carries(fact) or @journal.facts().has(fact) }
  }

  @run(tear, (edit node, edit journal) => node.receive(edit journal, message, limit))
}

// Has the node do something, during which its power may fail.
fn Machine.run<R: Owned, E>(
  edit self,
  tear: Tear?,
  work: fn(edit Node, edit Journal) -> R fails PowerLoss | E,
) -> R {
  @journal.set_tear(tear)
  :up(node) = edit @state else fail Outage.down(@name)
  work(edit node, edit @journal)
}

// This has to follow a `run` that lost power. The node comes back by itself, unless the tear was
// planned.
fn Machine.lose_power(edit self, now: Int, edit rng: random.Rng) -> Outage {
  :up(node) = replace(edit @state, :stopped) else panic("only a node that's up writes")
  if @planned_tear.take() is none {
    @state = :rebooting(now + rng.between(1, max_reboot_ticks), node)
  }

  :lost_power(@name)
}

fn Network.next_tear(edit self, id: NodeId) -> Tear? {
  if @machines[id].planned_tear is some(planned) { return planned }
  if not @happens(@conditions.crashes) { return none }

  // A write that's complete but unconfirmed is a case of its own, so it's made common.
  Tear { written: if @happens(25) { 100 } else { @rng.below(100) }, is_zero_filled: @happens(50) }
}

fn Network.happens(edit self, chance: Percent) -> Bool { @rng.below(100) < chance }

spec fn is_summary_of(summary: Summary, journal: Journal) -> Bool {
  every author: Text {
    (summary.get(author) else 0) == accepted([], journal.facts(), author).size
  }
}

proof fn equal_summaries_mean_equal_facts(net: Network, summaries: [Summary]) {
  require every id in 0..net.machines.size {
    not net.takes_part(id)
      or any summary in summaries { is_summary_of(summary, net.machines[id].journal) }
  }

  claim if summaries.all(summary => summary == summaries[0]) { net.nodes_have_the_same_facts() }

  if summaries.all(summary => summary == summaries[0]) {
    prove every id in 0..net.machines.size {
      not net.takes_part(id) or is_summary_of(summaries[0], net.machines[id].journal)
    }
  }
}
