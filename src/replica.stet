// All the facts that a node has, and how two nodes find out what one of them lacks.
import ./facts { Fact }
import ./project { Project }
import ./wording { Stamp }

// How many facts a replica has from each author. It always has their earliest ones, with no gaps,
// so this says exactly which.
pub type Summary = Map<Text, Size>

pub type BatchSize = Int where it >= 1

pub type Replica {
  pub readonly by_author: Map<Text, List<Frozen<Fact>>> = Map(),
  pub readonly time: Int = 0,
  pub readonly project: Project = Project.new(),
}
  claim every author, facts in @by_author {
    every i, fact in facts {
      fact.stamp.author == author and fact.sequence == i and fact.stamp.time <= @time
    }
  }
  // Each author's clock only goes forward, which is why no two facts share a stamp.
  claim every _, facts in @by_author {
    every j in 0..facts.size {
      every i in 0..j { facts[i].stamp.time < facts[j].stamp.time }
    }
  }
  // Releases are made from exactly the facts that are counted and sent.
  claim every fact: Frozen<Fact> { @project.has(fact) == is_among(fact, @by_author) }

spec fn is_among(fact: Frozen<Fact>, by_author: Map<Text, List<Frozen<Fact>>>) -> Bool {
  by_author.get(fact.stamp.author) is some(facts) and facts.get(fact.sequence) == fact
}

// It has this very fact, where `has` only looks at the fact's place in its author's sequence.
pub spec fn Replica.holds(self, fact: Frozen<Fact>) -> Bool { is_among(fact, @by_author) }

pub proof fn stamps_are_distinct(replica: Replica) { claim replica.project.has_distinct_stamps() }

pub fn Replica.new() -> Replica { Replica {} }

pub fn Replica.made_by(self, author: Str) -> [Frozen<Fact>] {
  if @by_author.get(author) is some(facts) { facts } else { [] }
}

// If `a` comes before `b` from the same author, it has an earlier time.
pub spec fn are_in_step(a: Frozen<Fact>, b: Frozen<Fact>) -> Bool {
  a.stamp.author != b.stamp.author or a.sequence >= b.sequence or a.stamp.time < b.stamp.time
}

// With these facts, no author's clock would stand still or go back.
pub spec fn Replica.can_take(self, facts: [Frozen<Fact>]) -> Bool {
  every fact in facts {
    (every other in facts { are_in_step(other, fact) })
      and every other: Frozen<Fact> { not @holds(other) or are_in_step(other, fact) }
  }
}

// Accepts the fact if it's the next one from its author. A repeat changes nothing, and one that
// comes after a gap will be sent again, since the summary doesn't cover it.
pub fn Replica.add(edit self, fact: Frozen<Fact>) {
  proved require @can_take([fact])

  // Nothing that it had is lost or replaced.
  claim every author: Text { (old self).made_by(author).is_prefix_of(@made_by(author)) }
  claim if fact.sequence == (old self).made_by(fact.stamp.author).size {
    @made_by(fact.stamp.author) == (old self).made_by(fact.stamp.author) + [fact]
      and @project.history(fact.string) == (old self).project.history(fact.string) + [fact]
  } else {
    identical(self, old self)
  }

  claim every author: Text {
    author == fact.stamp.author or @made_by(author) == (old self).made_by(author)
  }

  if fact.sequence != @made_by(fact.stamp.author).size { return }
  @time = max(@time, fact.stamp.time)
  @by_author.get_or_insert(fact.stamp.author, []).push(fact)
  @project.add(fact)
}

// What a replica has from an author, if it had `start` and then these facts arrive.
pub spec fn accepted(
  start: [Frozen<Fact>],
  arrivals: [Frozen<Fact>],
  author: Str,
) -> [Frozen<Fact>] {
  claim start.is_prefix_of(result)
  claim every i in start.size..result.size {
    result[i].stamp.author == author and result[i].sequence == i
  }

  claim every fact in result { start.has(fact) or arrivals.has(fact) }
  claim if arrivals.any(fact => fact.stamp.author == author and fact.sequence == start.size) {
    result.size > start.size
  }

  last = arrivals.last() else return start
  before = accepted(start, arrivals[..arrivals.size - 1], author)
  if last.stamp.author == author and last.sequence == before.size {
    before + [last]
  } else {
    before
  }
}

pub fn Replica.add_all(edit self, facts: [Frozen<Fact>]) {
  proved require @can_take(facts)
  claim every author: Text {
    @made_by(author) == accepted((old self).made_by(author), facts, author)
  }

  for fact in facts {
    invariant @can_take(facts)

    @add(fact)
  }
}

pub fn Replica.has(self, fact: Fact) -> Bool { fact.sequence < @made_by(fact.stamp.author).size }

pub fn Replica.next_stamp(self, author: Str) -> Stamp {
  // A new edit wins over everything that its author could see.
  claim every _, facts in @by_author {
    every fact in facts { fact.stamp < result }
  }

  Stamp { time: @time + 1, author }
}

pub fn Replica.summary(self) -> Summary {
  claim every author: Text { (result.get(author) else 0) == @made_by(author).size }

  Map.of_pairs(@by_author.map((author, facts) => (copy author, facts.size)))
}

pub spec fn lacks(summary: Summary, fact: Fact) -> Bool {
  fact.sequence >= (summary.get(fact.stamp.author) else 0)
}

// The earliest facts that a replica with this summary lacks. They go by stamp, and not author by
// author, so that a fact never arrives ahead of the ones that its author had seen.
pub fn Replica.missing_from(self, summary: Summary, limit: BatchSize) -> List<Frozen<Fact>> {
  claim result.size <= limit
    and every fact in result { @holds(fact) and lacks(summary, fact.value) }
  claim if result.is_empty() {
    every fact: Frozen<Fact> { not (@holds(fact) and lacks(summary, fact.value)) }
  }

  // Each author's facts are in order already, so they're merged, and only as far as the limit.
  var runs = Heap<Run>()
  for author, facts in @by_author {
    invariant not runs.is_empty() or every done, made in @by_author {
      _rest.has(done) or made.size <= (summary.get(done) else 0)
    }

    known = summary.get(author) else 0
    if known < facts.size { runs.push(facts[known..], starts_earlier) }
  }

  var missing = List<Frozen<Fact>>()
  while missing.size < limit {
    invariant every run in runs.items() { @is_missing(run, summary) }
    invariant not missing.is_empty()
      or not runs.is_empty()
      or every done, made in @by_author { made.size <= (summary.get(done) else 0) }

    run = runs.pop(starts_earlier) else break
    missing.push(run[0])
    if run.size > 1 { runs.push(run[1..], starts_earlier) }
  }

  missing
}

// Some of one author's facts, the earliest first.
type Run = [Frozen<Fact>]

fn starts_earlier(a: Run, b: Run) -> Bool { a[0].stamp < b[0].stamp }

spec fn Replica.is_missing(self, run: Run, summary: Summary) -> Bool {
  every fact in run { @holds(fact) and lacks(summary, fact.value) }
}
