import random
import ./disk { Percent }
import ./edits { Refusal }
import ./history { open_keys }
import ./intake { Receipt, take_in }
import ./network { Network, NodeId, Outage }
import ./report { release }
import ./samples { german }
import ./wording { Name }

const keys: List<Name> = ["a", "b", "c", "d", "e", "f", "g"]

// There are few texts, so that strings and entries often share one. The last can't be used.
const texts: List<Text> = ["Open", "Save", "Quit", " "]

fn random_entries(edit rng: random.Rng) -> List<Entry> {
  var entries = List<Entry>()
  for key in keys {
    if rng.below(2) == 0 { continue }
    entries.push(Entry { key, source: [texts[rng.below(texts.size)]], forms: [] })
  }

  rng.shuffle(edit entries)
  entries
}

// Each string gets a translation of its own, which shows where the string ends up.
fn add_translated(edit net: Network, id: NodeId, entry: Entry) {
  _ = net.perform(id, :add(entry.key, entry.source)) catch Refusal(_) { return }
  _ = net.perform(id, :change(entry.key, :translate(german, ["{entry.key}{id}"])))
  _ = net.perform(id, :change(entry.key, :approve(german, ["{entry.key}{id}"])))
}

fn take_template(edit net: Network, entries: [Entry], prunes: Bool) {
  var receipt = Receipt {}
  take_in(edit net, 0, :template(prunes), entries, edit receipt)
}

fn release_text(net: Network) -> Text { release(net.node(0).replica.project, [german]).text }

test "however often the power fails, repeating a template ends as one run does" (seed: Int) {
  var rng = random.new(seed), net = Network(["ann", "bo", "cy"], seed)
  for id in 0..3 {
    for entry in random_entries(edit rng).first_items(4 - id) {
      add_translated(edit net, id, entry)
    }
  }

  for rival in 1..=each(0, 1, 2) { net.sync(0, rival) }
  (entries, prunes) = (random_entries(edit rng), each(true, false))
  var uninterrupted = copy net
  take_template(edit uninterrupted, entries, prunes)

  crashes: Percent = each(30, 100)
  net.conditions.crashes = crashes
  loop {
    take_template(edit net, entries, prunes) catch Outage(_) {
      net.restart(0)
      continue
    }

    break
  }

  expect release_text(net) == release_text(uninterrupted)
}

test "only a string that's split by itself is removed first, and several go by key" {
  var net = Network(["dev"], 1)
  before: List<(Name, Text)> = [
    ("e", "Open"),
    ("d", "Save"),
    ("c", "Quit"),
    ("b", "Quit"),
    ("a", "Help"),
  ]
  for (key, text) in before { _ = net.perform(0, :add(key, [text])) }
  after: List<(Name, Text)> = [
    ("u", "Open"),
    ("v", "Open"),
    ("w", "Save"),
    ("x", "Save"),
    ("y", "Quit"),
    ("z", "Quit"),
  ]
  take_template(
    edit net,
    after.map(((key, text)) => Entry { key, source: [text], forms: [] }),
    true,
  )

  replica = net.node(0).replica
  edited = replica.made_by("dev")[before.size..]
    .map(fact => copy open_keys(replica.project.history(fact.string))[0])
  expect edited.join(" ") == "d e u v w x y z a b c"
}
