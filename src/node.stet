// The rules that each node follows. A node writes a fact to its disk before it confirms the fact,
// sends it or counts it in a summary. Otherwise a crash could make it give one stamp to two edits,
// or leave a gap that its peers believe is filled.
import ./disk { PowerLoss }
import ./edits { Request, is_as_asked }
import ./facts { Fact }
import ./journal { Journal }
import ./replica { BatchSize, Replica, Summary, accepted, are_in_step, lacks }

// Any message may be lost, repeated or late. Nothing is acknowledged or retried, because the next
// summary asks again for whatever is still missing.
pub type Message = summary(Summary) | facts(List<Frozen<Fact>>)

pub spec fn Message.carries(self, fact: Frozen<Fact>) -> Bool {
  self is :facts(facts) and facts.has(fact)
}

pub type Node { pub readonly name: Text, pub readonly replica: Replica }

// The node has exactly the facts that it would have if it started again from this journal.
pub spec fn Node.is_saved_in(self, journal: Journal) -> Bool {
  not journal.needs_recovery() and every author: Text {
    @replica.made_by(author) == accepted([], journal.facts(), author)
  }
}

// The node has exactly what it would get by reading this journal's confirmed writes.
pub spec fn Node.is_confirmed_in(self, journal: Journal) -> Bool {
  every author: Text {
    @replica.made_by(author) == accepted([], journal.confirmed_facts(), author)
  }
}

// A node that starts from this journal will have this fact.
pub spec fn is_saved(fact: Frozen<Fact>, journal: Journal) -> Bool {
  accepted([], journal.facts(), fact.stamp.author).get(fact.sequence) == fact
}

pub spec fn has_lost_nothing(journal: Journal, earlier: Journal) -> Bool {
  every fact: Frozen<Fact> { not is_saved(fact, earlier) or is_saved(fact, journal) }
}

// Starts a node, for the first time or after a crash.
pub fn Node.start(name: Str, edit journal: Journal) -> Node {
  proved require every a in journal.facts() {
    every b in journal.facts() { are_in_step(a, b) }
  }

  claim result.name == name and result.is_saved_in(journal)
  claim journal.facts() == (old journal).facts()

  var replica = Replica()
  replica.add_all(journal.recover())
  Node { name, replica }
}

// Gives the same facts as `start`, in a time that doesn't grow with the journal. Reading the
// confirmed writes would only build the replica that the node had when it lost power, so a
// simulation can reuse that, and read the rest.
pub fn Node.resume(take self, edit journal: Journal) -> Node {
  proved require @is_confirmed_in(journal)
  proved require every a in journal.facts() {
    every b in journal.facts() { are_in_step(a, b) }
  }

  claim result.name == (old self).name and result.is_saved_in(journal)
  claim journal.facts() == (old journal).facts()

  var replica = take @replica
  replica.add_all(journal.recover_unconfirmed())
  Node { name: @name, replica }
}

// Makes an edit, with no need for the network. Returning confirms it.
pub fn Node.perform(edit self, edit journal: Journal, request: Request) -> Frozen<Fact> {
  proved require @is_saved_in(journal)
  claim @is_saved_in(journal) or fails PowerLoss
  claim if fails PowerLoss { @is_confirmed_in(journal) }
  claim has_lost_nothing(journal, old journal)
  claim before Replica.add(_, _) { Journal.append returned _ }
  claim if succeeds {
    Journal.append returned _ and @replica.made_by(@name).has(result) and is_saved(result, journal)
  }

  claim if succeeds { is_as_asked(result.value, request, (old @replica).project) }
  claim if fails { identical(self, old self) }

  // All that it writes is a fact of its own, which it will have from now on.
  claim every fact in journal.facts() {
    (old journal).facts().has(fact) or (fact.stamp.author == @name and is_saved(fact, journal))
  }

  claim every fact in journal.facts() {
    (old journal).facts().has(fact) or every other: Frozen<Fact> {
      not is_saved(other, journal) or (are_in_step(other, fact) and are_in_step(fact, other))
    }
  }

  stamp = @replica.next_stamp(@name)
  fact = Frozen.of(edits.decide(@replica.project, request, stamp, @replica.made_by(@name).size))
  @save(edit journal, [fact])
  fact
}

// What a node sends to one of its peers on each tick.
pub fn Node.greeting(self) -> Message { :summary(@replica.summary()) }

// Returns the reply, if there is one.
pub fn Node.receive(
  edit self,
  edit journal: Journal,
  message: Message,
  limit: BatchSize,
) -> Message? {
  proved require @is_saved_in(journal)
  proved require if message is :facts(facts) { @replica.can_take(facts) }
  claim @is_saved_in(journal) or fails PowerLoss
  claim if fails PowerLoss { @is_confirmed_in(journal) }
  claim has_lost_nothing(journal, old journal)
  claim before Replica.add(_, _) { Journal.append returned _ }
  claim if fails { identical(self, old self) }

  // It writes only what it was sent, and replies only with what it has.
  claim every fact in journal.facts() { (old journal).facts().has(fact) or message.carries(fact) }
  claim if succeeds and result is some(reply) {
    every fact: Frozen<Fact> { not reply.carries(fact) or @replica.holds(fact) }
  }

  // A peer that lacks something gets a reply, and an author's next fact is taken in.
  claim if message is :summary(summary) {
    succeeds and every fact: Frozen<Fact> {
      if @replica.holds(fact) and lacks(summary, fact.value) {
        result is some(:facts(sent)) and not sent.is_empty()
      }
    }
  }

  claim if succeeds and message is :facts(facts) {
    every fact in facts {
      fact.sequence != (old @replica).made_by(fact.stamp.author).size or @replica.has(fact.value)
    }
  }

  match message {
    :summary(summary) => {
      missing = @replica.missing_from(summary, limit)
      if missing.is_empty() { none } else { :facts(missing) }
    }
    :facts(facts) => {
      new = facts.filter(fact => not @replica.has(fact.value))
      if not new.is_empty() { @save(edit journal, new) }
      none
    }
  }
}

fn Node.save(edit self, edit journal: Journal, facts: List<Frozen<Fact>>) {
  proved require @is_saved_in(journal) and @replica.can_take(facts)
  claim if succeeds {
    @is_saved_in(journal) and journal.facts() == (old journal).facts() + facts
  }

  claim if succeeds {
    every author: Text {
      @replica.made_by(author) == accepted((old @replica).made_by(author), facts, author)
    }
  }

  claim journal.facts() == (old journal).facts() + facts or journal.facts() == (old journal).facts()
  claim has_lost_nothing(journal, old journal)

  spec earlier = journal.facts()
  prove every author: Text {
    accepted([], earlier + facts, author) == accepted(accepted([], earlier, author), facts, author)
  }

  journal.append(facts)
  @replica.add_all(facts)
}
