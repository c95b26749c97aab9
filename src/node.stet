// The rules that each node follows. A node writes a fact to its disk before it confirms the fact,
// sends it or counts it in a summary. Otherwise a crash could make it give one stamp to two edits,
// or leave a gap that its peers believe is filled.
import ./disk { Disk }
import ./edits { Request }
import ./facts { Fact }
import ./journal
import ./replica { BatchSize, Replica, Summary }

// Any message may be lost, repeated or late. Nothing is acknowledged or retried, because the next
// summary asks again for whatever is still missing.
pub type Message = summary(Summary) | facts(List<Frozen<Fact>>)

pub type Node { pub readonly name: Text, pub readonly replica: Replica }

// Starts a node, for the first time or after a crash.
pub fn Node.start(name: Str, edit disk: Disk) -> Node {
  var replica = Replica()
  for fact in journal.recover(edit disk) { replica.add(fact) }
  Node { name, replica }
}

// Makes an edit, with no need for the network. Returning confirms it.
pub fn Node.perform(edit self, edit disk: Disk, request: Request) -> Frozen<Fact> {
  claim before Replica.add(_, _) { journal.append returned _ }
  claim if succeeds {
    journal.append returned _ and @replica.made_by(@name).has(result)
  }

  claim if fails { identical(self, old self) }

  stamp = @replica.next_stamp(@name)
  fact = Frozen.of(edits.decide(@replica.project, request, stamp, @replica.made_by(@name).size))
  journal.append(edit disk, [fact])
  @replica.add(fact)
  fact
}

// What a node sends to one of its peers on each tick.
pub fn Node.greeting(self) -> Message { :summary(@replica.summary()) }

// Returns the reply, if there is one.
pub fn Node.receive(edit self, edit disk: Disk, message: Message, limit: BatchSize) -> Message? {
  claim before Replica.add(_, _) { journal.append returned _ }
  claim if fails { identical(self, old self) }

  match message {
    :summary(summary) => {
      missing = @replica.missing_from(summary, limit)
      if missing.is_empty() { none } else { :facts(missing) }
    }
    :facts(facts) => {
      new = facts.filter(fact => not @replica.has(fact.value))
      if new.is_empty() { return none }
      journal.append(edit disk, new)
      for fact in new { @replica.add(fact) }
      none
    }
  }
}
