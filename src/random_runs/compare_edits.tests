// Random runs of edits, syncs and crashes, compared with the plain model.
import random
import /src/model/nodes { Model, names }
import /src/network { Conditions, Network }
import ./agreement { expect_agreement, expect_edit }
import ./draws { random_wish }

// Returns all the lines that the model printed on the way.
fn compare_edits(seed: Int) -> Set<Text> {
  var printed = Set<Text>()
  var rng = random.new(seed), net = Network(names, seed)
  var model = Model { known: List.filled(3, Set<Int>()) }
  net.conditions.batch = 2
  for _ in 0..300 {
    node = rng.below(3)
    if rng.below(10) == 0 {
      peer = rng.below(3)
      net.sync(node, peer)
      model.sync(node, peer)
    } else if rng.below(20) == 0 {
      net.crash(node)
      net.restart(node)
    } else {
      wish = random_wish(edit rng, model, node)
      expect_edit(edit model, edit net, node, wish)
    }

    printed.extend(expect_agreement(model, net, node))
  }

  net.conditions = Conditions { loss: 40, duplicates: 20, delay: 5, crashes: 20, batch: 7 }
  net.settle()
  for (a, b) in [(0, 1), (1, 2), (0, 1)] { model.sync(a, b) }
  for node in 0..3 { printed.extend(expect_agreement(model, net, node)) }
  printed
}

test "the nodes refuse, ship and print what the model does" (seed: Int) { _ = compare_edits(seed) }

test "the runs reach every kind of line that a release can have" {
  printed = [1, 2, 3, 4, 5, 6].flat_map(seed => compare_edits(seed).keys())
  kinds = [
    "left out",
    "also worded",
    "also renamed",
    "a = ",
    "a[other] = ",
    "b[many] = ",
    "stale ",
    "was removed",
    "competing de",
    "awaiting review",
    "untranslated",
    ": ships",
    "approved earlier",
    ": not approved",
    "by ann, ",
    "draft 3",
    "; not approved",
    "; approved earlier",
    "it needs",
    "placeholders don't match",
    "line breaks don't match",
  ]
  expect kinds.filter(kind => not printed.any(line => line.contains(kind))) == []
}
