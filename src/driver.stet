// Carries out a script's steps on the simulated network, and says what happened.
import ./edits { Refusal }
import ./network { Network, Outage }
import ./report { misfit_text }
import ./script { Action, Line, Script }
import ./wording

// Returns what the line prints. An edit that's refused or cut short is part of the story, so it's
// printed, and the script goes on. This fails only if the network can't settle.
pub fn run_line(edit net: Network, script: Script, line: Line) -> Text {
  match line.step {
    :on(id, action) => return act(edit net, script, id, action) catch e {
      message = match e {
        Refusal(refusal) => "{script.nodes[id]} refused: {refusal_text(refusal)}"
        Outage(outage) => outage_text(outage)
      }

      "line {line.number}: {message}\n"
    }
    :network(conditions) => net.conditions = conditions
    :wait(ticks) => for _ in 0..ticks { net.tick() }
    :settle => {
      net.settle()
      return settled_text(net)
    }
  }

  ""
}

fn act(edit net: Network, script: Script, id: network.NodeId, action: Action) -> Text {
  match action {
    :perform(request) => _ = net.perform(id, request)
    :release => return release_text(net, id, script.languages)
    :set_online(is_online) => net.set_online(id, is_online)
    :sync(peer) => net.sync(id, peer)
    :crash => net.crash(id)
    :tear(kept) => net.tear_next_write(id, kept)
    :restart => net.restart(id)
  }

  ""
}

pub fn release_text(net: Network, id: network.NodeId, languages: [wording.Language]) -> Text {
  node = net.node(id)
  "\n== release at {node.name} ==\n{report.release(node.replica.project, languages)}\n"
}

pub fn settled_text(net: Network) -> Text {
  lost = "{net.tally.lost.with_commas()} of {net.tally.sent.with_noun("message", "messages")} lost"
  "settled at tick {net.now}: so far {lost}, {net.tally.crashes.with_noun("crash", "crashes")}\n"
}

fn refusal_text(refusal: Refusal) -> Text {
  match refusal {
    :no_such_string => "it has no string with that key"
    :key_in_use => "another string has that key"
    :bad_source(:other_placeholders) =>
      "the source has a stray brace, or its two forms have different placeholders"
    :bad_source(reason) => "the source can't be used, since {misfit_text(reason)}"
    :bad_translation(reason) =>
      "the translation doesn't fit the source, since {misfit_text(reason)}"
    :no_such_draft => "it has no draft with that number"
    :no_such_translation => "it has no translation of the current source with that exact wording"
  }
}

fn outage_text(outage: Outage) -> Text {
  match outage {
    :down(name) => "{name} is down"
    :lost_power(name) => "{name} lost power while writing, and didn't confirm the write"
  }
}
