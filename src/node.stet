// The rules that each node follows. A node writes a fact to its disk before it confirms the fact,
// sends it or counts it in a summary. Otherwise a crash could make it give one stamp to two edits,
// or leave a gap that its peers believe is filled.
import ./disk { PowerLoss }
import ./edits { Request }
import ./facts { Fact }
import ./journal { Journal }
import ./replica { BatchSize, Replica, Summary }

// Any message may be lost, repeated or late. Nothing is acknowledged or retried, because the next
// summary asks again for whatever is still missing.
pub type Message = summary(Summary) | facts(List<Frozen<Fact>>)

pub type Node { pub readonly name: Text, pub readonly replica: Replica }

// Starts a node, for the first time or after a crash.
pub fn Node.start(name: Str, edit journal: Journal) -> Node {
  claim not journal.is_torn()

  var replica = Replica()
  for fact in journal.recover() { replica.add(fact) }
  Node { name, replica }
}

// Makes an edit, with no need for the network. Returning confirms it.
pub fn Node.perform(edit self, edit journal: Journal, request: Request) -> Frozen<Fact> {
  proved require not journal.is_torn()
  claim not journal.is_torn() or fails PowerLoss
  claim before Replica.add(_, _) { Journal.append returned _ }
  claim if succeeds {
    Journal.append returned _ and @replica.made_by(@name).has(result)
  }

  claim if fails { identical(self, old self) }

  stamp = @replica.next_stamp(@name)
  fact = Frozen.of(edits.decide(@replica.project, request, stamp, @replica.made_by(@name).size))
  journal.append([fact])
  @replica.add(fact)
  fact
}

// What a node sends to one of its peers on each tick.
pub fn Node.greeting(self) -> Message { :summary(@replica.summary()) }

// Returns the reply, if there is one.
pub fn Node.receive(
  edit self,
  edit journal: Journal,
  message: Message,
  limit: BatchSize,
) -> Message? {
  proved require not journal.is_torn()
  claim not journal.is_torn() or fails PowerLoss
  claim before Replica.add(_, _) { Journal.append returned _ }
  claim if fails { identical(self, old self) }

  match message {
    :summary(summary) => {
      missing = @replica.missing_from(summary, limit)
      if missing.is_empty() { none } else { :facts(missing) }
    }
    :facts(facts) => {
      new = facts.filter(fact => not @replica.has(fact.value))
      if new.is_empty() { return none }
      journal.append(new)
      for fact in new { @replica.add(fact) }
      none
    }
  }
}
