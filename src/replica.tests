import ./samples { stamp }

// What a fact says doesn't matter here.
fn Replica.write(edit self, author: Str) -> Frozen<Fact> {
  sequence = @made_by(author).size
  fact = Frozen.of(Fact {
    stamp: @next_stamp(author),
    sequence,
    string: stamp(1),
    change: :remove,
    replaces: [],
  })

  @add(fact)
  fact
}

fn Replica.pull(edit self, other: Replica, limit: BatchSize) {
  for fact in other.missing_from(@summary(), limit) { @add(fact) }
}

test "a repeat, or a fact after a gap, changes nothing" {
  var ann = Replica(), bo = Replica()
  first = ann.write("ann")
  second = ann.write("ann")
  for fact in [second, first, first] { bo.add(fact) }
  expect bo.made_by("ann") == [first]
  expect bo.project.history(stamp(1)) == [first]
  expect ann.missing_from(bo.summary(), 9) == [second]
}

test "a replica that's behind has nothing to send" {
  var ann = Replica(), bo = Replica()
  _ = ann.write("ann")
  bo.pull(ann, 9)
  _ = ann.write("ann")
  expect bo.missing_from(ann.summary(), 9).is_empty()
}

fn earliest_lacking(giver: Replica, asker: Replica, limit: BatchSize) -> List<Frozen<Fact>> {
  lacking =
    giver.by_author.values().flat_map(made => made).filter(fact => not asker.has(fact.value))
  lacking.sorted_by(fact => fact.stamp).first_items(limit)
}

type Person = ann | bo | cy
type Limit = Int where 1 <= it <= 3
type Step = write(Person) | pull(into: Person, from: Person, Limit)

test "a fact never arrives before what its author had seen, and all arrive in the end" (
  steps: List<Step>,
) {
  var replicas = List.filled(3, Replica()), made = List<(Frozen<Fact>, Summary)>()
  for step in steps {
    match step {
      :write(person) => {
        seen = replicas[Int(person)].summary()
        made.push((replicas[Int(person)].write(person.name), seen))
      }
      :pull(into, from, limit) => {
        other = copy replicas[Int(from)]
        expect other.missing_from(replicas[Int(into)].summary(), limit)
          == earliest_lacking(other, replicas[Int(into)], limit)
        replicas[Int(into)].pull(other, limit)
      }
    }

    for each in replicas {
      for (fact, seen) in made {
        if each.has(fact.value) {
          expect seen.all((author, count) => each.made_by(author).size >= count)
        }
      }
    }
  }

  var newcomer = Replica()
  for each in replicas {
    for _ in made { newcomer.pull(each, 1) }
  }

  expect made.all(((fact, _)) => newcomer.made_by(fact.stamp.author).has(fact))
}
