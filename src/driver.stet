// Carries out a script's steps on the simulated network, and says what happened.
import io
import ./edits { Refusal }
import ./intake { Purpose, Receipt }
import ./messages {
  counts_text, entry_refusal_text, kept_text, outage_text, refusal_text, settled_text,
}
import ./network { Network, NodeId, Outage }
import ./offers { Offers }
import ./po
import ./po_files { MalformedFile, WrongLanguage }
import ./report { Release }
import ./reuse
import ./script { Action, Line, Script }
import ./wording { Language }

// Returns what the line prints. An edit that's refused or cut short is part of the story, so it's
// printed, and the script goes on. This fails only if the network can't settle, or a file can't be
// used.
pub fn run_line(edit net: Network, edit offers: Offers, script: Script, line: Line) -> Text {
  match line.step {
    :on(id, action) => return act(edit net, edit offers, script, line.number, id, action) catch e {
      message = match e {
        Refusal(refusal) => refusal_text(script.nodes[id], refusal)
        Outage(outage) => outage_text(outage)
        io.Error(reason) => fail reason
        MalformedFile(reason) => fail reason
        WrongLanguage(reason) => fail reason
      }

      numbered(line.number, message)
    }
    :network(conditions) => net.conditions = conditions
    :wait(ticks) => for _ in 0..ticks { net.tick() }
    :settle => {
      net.settle()
      return settled_text(net)
    }
  }

  ""
}

fn act(
  edit net: Network,
  edit offers: Offers,
  script: Script,
  line_number: Int,
  id: NodeId,
  action: Action,
) -> Text {
  match action {
    :perform(request) => _ = net.perform(id, request)
    :adopt(label, language, number) => reuse.adopt(edit net, id, label, language, number, offers)
    :keep(label, number) => {
      codes = reuse.keep(edit net, id, label, number, script.languages)
      return numbered(line_number, kept_text(codes))
    }
    :take_in(purpose, file) => {
      entries = po_files.load(file, purpose.language())
      messages = take_in(edit net, id, script.nodes[id], purpose, entries)
      return messages.map(message => numbered(line_number, message)).join("")
    }
    :release => {
      printed = release_at(net, id, script.languages)
      for offer in printed.offers { offers.record(id, offer) }
      return printed.text
    }
    :export(language, formula, file) => {
      text = po.export(net.node(id).replica.project, language, formula)
      if file == "-" { return text }
      po_files.save(file, text)
    }
    :set_online(is_online) => net.set_online(id, is_online)
    :sync(peer) => net.sync(id, peer)
    :crash => net.crash(id)
    :tear(written) => net.tear_next_write(id, written)
    :restart => net.restart(id)
  }

  ""
}

fn numbered(line_number: Int, message: Str) -> Text { "line {line_number}: {message}\n" }

// Returns a message for each refusal, and then the counts, or the outage that cut the work short.
fn take_in(
  edit net: Network,
  id: NodeId,
  name: Str,
  purpose: Purpose,
  entries: [po.Entry],
) -> List<Text> {
  var receipt = Receipt {}
  ending = {
    intake.take_in(edit net, id, purpose, entries, edit receipt)
    counts_text(receipt.outcomes, purpose)
  } catch outage {
    outage_text(outage)
  }

  receipt.refusals.map(((key, refusal)) => entry_refusal_text(name, key, refusal)) + [ending]
}

// The node's release, under a heading.
pub fn release_at(net: Network, id: NodeId, languages: [Language]) -> Release {
  node = net.node(id)
  made = report.release(node.replica.project, languages)
  Release { ..made, text: "\n== release at {node.name} ==\n{made.text}\n" }
}
