// Carries out a script's steps on the simulated network, and says what happened.
import io
import ./edits { Refusal }
import ./intake { Purpose, Receipt }
import ./network { Network, NodeId, Outage }
import ./offers { Offers }
import ./po
import ./po_files { MalformedFile, WrongLanguage }
import ./report { Release, misfit_text }
import ./reuse
import ./script { Action, Line, Script }
import ./wording { Language }

// Returns what the line prints. An edit that's refused or cut short is part of the story, so it's
// printed, and the script goes on. This fails only if the network can't settle, or a file can't be
// used.
pub fn run_line(edit net: Network, edit offers: Offers, script: Script, line: Line) -> Text {
  match line.step {
    :on(id, action) => return act(edit net, edit offers, script, line.number, id, action) catch e {
      message = match e {
        Refusal(refusal) => "{script.nodes[id]} refused: {refusal_text(refusal)}"
        Outage(outage) => outage_text(outage)
        io.Error(reason) => fail reason
        MalformedFile(reason) => fail reason
        WrongLanguage(reason) => fail reason
      }

      numbered(line.number, message)
    }
    :network(conditions) => net.conditions = conditions
    :wait(ticks) => for _ in 0..ticks { net.tick() }
    :settle => {
      net.settle()
      return settled_text(net)
    }
  }

  ""
}

fn act(
  edit net: Network,
  edit offers: Offers,
  script: Script,
  line_number: Int,
  id: NodeId,
  action: Action,
) -> Text {
  match action {
    :perform(request) => _ = net.perform(id, request)
    :adopt(label, language, number) => reuse.adopt(edit net, id, label, language, number, offers)
    :keep(label, number) => {
      codes = reuse.keep(edit net, id, label, number, script.languages)
      return numbered(
        line_number,
        if codes.is_empty() { "nothing to keep" } else { "kept in {codes.join(", ")}" },
      )
    }
    :take_in(purpose, file) => {
      entries = po_files.load(file, purpose.language())
      messages = take_in(edit net, id, script.nodes[id], purpose, entries)
      return messages.map(message => numbered(line_number, message)).join("")
    }
    :release => {
      printed = release_at(net, id, script.languages)
      for offer in printed.offers { offers.record(id, offer) }
      return printed.text
    }
    :export(language, formula, file) => {
      text = po.export(net.node(id).replica.project, language, formula)
      if file == "-" { return text }
      po_files.save(file, text)
    }
    :set_online(is_online) => net.set_online(id, is_online)
    :sync(peer) => net.sync(id, peer)
    :crash => net.crash(id)
    :tear(written) => net.tear_next_write(id, written)
    :restart => net.restart(id)
  }

  ""
}

fn numbered(line_number: Int, message: Str) -> Text { "line {line_number}: {message}\n" }

// Returns a message for each refusal, and then the counts, or the outage that cut the work short.
fn take_in(
  edit net: Network,
  id: NodeId,
  name: Str,
  purpose: Purpose,
  entries: [po.Entry],
) -> List<Text> {
  var receipt = Receipt {}
  ending = {
    intake.take_in(edit net, id, purpose, entries, edit receipt)
    receipt.counts_text(purpose)
  } catch outage {
    outage_text(outage)
  }

  receipt.refusals.map(((key, refusal)) => "{name} refused {key}: {refusal_text(refusal)}")
    + [ending]
}

// The node's release, under a heading.
pub fn release_at(net: Network, id: NodeId, languages: [Language]) -> Release {
  node = net.node(id)
  made = report.release(node.replica.project, languages)
  Release { ..made, text: "\n== release at {node.name} ==\n{made.text}\n" }
}

pub fn settled_text(net: Network) -> Text {
  lost = "{net.tally.lost.with_commas()} of {net.tally.sent.with_noun("message", "messages")} lost"
  "settled at tick {net.now}: so far {lost}, {net.tally.crashes.with_noun("crash", "crashes")}\n"
}

fn refusal_text(refusal: Refusal) -> Text {
  match refusal {
    :no_such_string => "it has no string with that key"
    :key_in_use => "another string has that key"
    :bad_source(:other_placeholders) =>
      "the source has a stray brace, or its two forms have different placeholders"
    :bad_source(reason) => "the source can't be used, since {misfit_text(reason)}"
    :bad_translation(reason) =>
      "the translation doesn't fit the source, since {misfit_text(reason)}"
    :no_such_draft => "no release has listed a draft with that number for the current source"
    :no_such_translation => "it has no translation of the current source with that exact wording"
    :no_matching_source => "it has no source with that key and text"
    :no_matching_translation => "it has no translation of that source with that exact wording"
    :no_single_version => "it has no single other version with that number"
  }
}

fn outage_text(outage: Outage) -> Text {
  match outage {
    :down(name) => "{name} is down"
    :lost_power(name) => "{name} lost power while writing, and didn't confirm the write"
  }
}
