// Lets a random crowd work through lost messages and crashes, and then lets the network settle.
import random
import ./crowd
import ./edits { Refusal }
import ./facts { Fact }
import ./network { Conditions, Network, NodeId, Outage }
import ./report

pub type NodeCount = Int where it >= 1

pub data Simulation {
  net: Network,
  node_count: NodeCount,
  rng: random.Rng,
  steps: Int = 0,
  confirmed: List<Frozen<Fact>> = [],
  refused: Int = 0,
  // Edits that found their node down, or lost power before they were confirmed.
  interrupted: Int = 0,
}

pub fn Simulation.new(node_count: NodeCount, conditions: Conditions, seed: Int) -> Simulation {
  var net = Network(List.filled_by(node_count, i => "n{i + 1}"), seed)
  net.conditions = conditions
  Simulation { net, node_count, rng: random.stream(seed, 1) }
}

// One person tries an edit, and one tick goes by. Nodes spend about a quarter of the time offline.
pub fn Simulation.step(edit self) {
  @steps += 1
  id = @rng.below(@node_count)
  if @rng.below(10) == 0 { @net.set_online(id, @rng.below(4) > 0) }
  @try_edit(id) catch e {
    match e {
      Refusal(_) => @refused += 1
      Outage(_) => @interrupted += 1
    }
  }

  @net.tick()
}

fn Simulation.try_edit(edit self, id: NodeId) {
  request = crowd.random_request(edit @rng, @net.node(id), @steps)
  @confirmed.push(@net.perform(id, request))
}

// Brings everyone back online. The network's faults go on while it settles.
pub fn Simulation.finish(edit self) {
  for id in 0..@node_count { @net.set_online(id, true) }
  @net.settle()
}

// Whether every node has every confirmed edit, exactly as it was made.
pub fn Simulation.has_lost_nothing(self) -> Bool {
  for id in 0..@node_count {
    replica = @net.node(id).replica
    if @confirmed.any(fact => replica.made_by(fact.stamp.author).get(fact.sequence) != fact) {
      return false
    }
  }

  true
}

pub fn Simulation.nodes_agree(self) -> Bool {
  releases = List.filled_by(
    @node_count,
    id => report.release(@net.node(id).replica.project, crowd.languages).text,
  )
  releases.all(release => release == releases[0])
}
