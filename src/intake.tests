// What someone who sends in a file relies on, whatever has happened to the string before.
import random
import ./catalog { catalog }
import ./driver
import ./history { source_of }
import ./offers { Offers }
import ./samples { german }
import ./script { parse }
import ./shipping { open_wordings }

const dev = 0
const names: List<Text> = ["dev", "ann"]
const texts: List<Text> = ["Open", "Open…"]
const wordings: List<Text> = ["Öffnen", "Öfnen", "Aufmachen"]

// A refusal is only printed, so any line will do.
fn run(edit net: Network, id: NodeId, action: Str) {
  parsed = parse("nodes dev ann\nlanguage de one other\n{names[id]}: {action}")
  var offers = Offers()
  _ = driver.run_line(edit net, edit offers, parsed, parsed.lines[0])
}

fn outcome_for(edit net: Network, id: NodeId, purpose: Purpose, entry: Entry) -> Outcome {
  var receipt = Receipt {}
  take_in(edit net, id, purpose, [entry], edit receipt)
  receipt.outcomes[0]
}

fn pick(edit rng: random.Rng, choices: [Text]) -> Text { choices[rng.below(choices.size)] }

// Two nodes work on the key "open". Its texts come back, and it passes from string to string.
fn busy_network(seed: Int) -> Network {
  var rng = random.new(seed), net = Network(names, seed)
  run(edit net, dev, "add open Open")
  for step in 0..rng.below(60) {
    (id, text, wording) = (rng.below(2), pick(edit rng, texts), pick(edit rng, wordings))
    entry = Entry { key: "open", source: [text], forms: [wording] }
    match rng.below(12) {
      0 => {
        run(edit net, id, pick(edit rng, ["remove open", "rename open k{step}"]))
        run(edit net, id, "add open {text}")
      }
      1 | 2 => run(edit net, id, "reword open {text}")
      3 => run(edit net, id, "translate open de {wording}")
      4 | 5 => {
        run(edit net, id, "translate open de {wording}")
        run(edit net, id, "approve open de {wording}")
      }
      6 => _ = outcome_for(edit net, id, :translations(german), entry)
      7 => _ = outcome_for(edit net, id, :approvals(german), entry)
      8 | 9 => run(edit net, id, "keep open {1 + rng.below(3)}")
      else => net.sync(0, 1)
    }
  }

  run(edit net, dev, "add open Open")  // In case it was last removed.
  net
}

fn open_history(net: Network) -> List<Frozen<Fact>> {
  project = net.node(dev).replica.project
  project.history(project.holder("open") else panic("a string has the key"))
}

fn current_entry(net: Network, wording: Str) -> Entry {
  Entry { key: "open", source: source_of(open_history(net)).forms, forms: [wording] }
}

fn ships(net: Network, wording: Str) -> Bool {
  catalog(net.node(dev).replica.project, german)
    .any(entry => entry.key == "open" and entry.wording.forms == [wording])
}

test "a wording that passes review ships, whatever is kept afterwards" (seed: Int) {
  var net = busy_network(seed)
  run(edit net, dev, "reword open {each("Open", "Open…")}")
  run(edit net, dev, "keep open {each(1, 2)}")
  wording = wordings[each(0..3)]
  if outcome_for(edit net, dev, :approvals(german), current_entry(net, wording)) == :refused {
    return
  }

  for number in 1..=5 {
    run(edit net, dev, "keep open {number}")
    expect ships(net, wording)
  }
}

test "any wording can be shipped by importing and reviewing it" (seed: Int) {
  var net = busy_network(seed)
  wording = wordings[each(0..3)]
  for purpose in [Purpose.translations(german), Purpose.approvals(german)] {
    _ = outcome_for(edit net, dev, purpose, current_entry(net, wording))
  }

  expect ships(net, wording)
}

test "importing a file again leaves a later correction listed, or shipping" (seed: Int) {
  var net = busy_network(seed)
  old_entry = current_entry(net, wordings[each(0..3)])
  _ = outcome_for(edit net, dev, :translations(german), old_entry)
  if each(false, true) {
    run(edit net, dev, each("remove open", "rename open file.open"))
  }

  run(edit net, dev, "add open {old_entry.source[0]}")
  if each(false, true) { run(edit net, dev, "reword open Unlock") }
  run(edit net, dev, "reword open {old_entry.source[0]}")
  run(edit net, dev, "translate open de Aufrufen")
  is_approved = each(false, true)
  if is_approved { run(edit net, dev, "approve open de Aufrufen") }

  _ = outcome_for(edit net, dev, :translations(german), old_entry)
  expect ships(net, "Aufrufen") == is_approved
  history = open_history(net)
  expect open_wordings(history, source_of(history), german).any(open => open.forms == ["Aufrufen"])
  expect outcome_for(edit net, dev, :translations(german), old_entry) == :unchanged
}
