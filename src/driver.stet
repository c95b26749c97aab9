// Carries out a script's steps on the simulated network, and says what happened.
import io
import ./edits { Refusal }
import ./history { other_version, source_of }
import ./intake { Purpose, Receipt }
import ./network { Network, NodeId, Outage }
import ./offers { Offers }
import ./po
import ./po_files { MalformedFile, WrongLanguage }
import ./report { Release, misfit_text }
import ./script { Action, Line, Script }
import ./shipping { to_keep }
import ./wording { Language }

// Returns what the line prints. An edit that's refused or cut short is part of the story, so it's
// printed, and the script goes on. This fails only if the network can't settle, or a file can't be
// used.
pub fn run_line(edit net: Network, edit offers: Offers, script: Script, line: Line) -> Text {
  match line.step {
    :on(id, action) => return act(edit net, edit offers, script, line.number, id, action) catch e {
      message = match e {
        Refusal(refusal) => "{script.nodes[id]} refused: {refusal_text(refusal)}"
        Outage(outage) => outage_text(outage)
        io.Error(reason) => fail reason
        MalformedFile(reason) => fail reason
        WrongLanguage(reason) => fail reason
      }

      numbered(line.number, message)
    }
    :network(conditions) => net.conditions = conditions
    :wait(ticks) => for _ in 0..ticks { net.tick() }
    :settle => {
      net.settle()
      return settled_text(net)
    }
  }

  ""
}

fn act(
  edit net: Network,
  edit offers: Offers,
  script: Script,
  line_number: Int,
  id: NodeId,
  action: Action,
) -> Text {
  match action {
    :perform(request) => _ = net.perform(id, request)
    :adopt(label, language, number) => {
      project = net.node(id).replica.project
      source = source_of(project.history(project.find(label) else fail Refusal.no_such_string))
      draft = offers.draft(id, source, language, number) else fail Refusal.no_such_draft
      _ = net.perform(id, :change(label, :translate(language, draft.wording.forms)))
    }
    :keep(label, number) => {
      codes = keep(edit net, id, label, number, script.languages)
      return numbered(
        line_number,
        if codes.is_empty() { "nothing to keep" } else { "kept in {codes.join(", ")}" },
      )
    }
    :take_in(purpose, file) => {
      entries = po_files.load(file, purpose.language())
      messages = take_in(edit net, id, script.nodes[id], purpose, entries)
      return messages.map(message => numbered(line_number, message)).join("")
    }
    :release => {
      printed = release_at(net, id, script.languages)
      for offer in printed.offers { offers.record(id, offer) }
      return printed.text
    }
    :export(language, formula, file) => {
      text = po.export(net.node(id).replica.project, language, formula)
      if file == "-" { return text }
      po_files.save(file, text)
    }
    :set_online(is_online) => net.set_online(id, is_online)
    :sync(peer) => net.sync(id, peer)
    :crash => net.crash(id)
    :tear(written) => net.tear_next_write(id, written)
    :restart => net.restart(id)
  }

  ""
}

fn numbered(line_number: Int, message: Str) -> Text { "line {line_number}: {message}\n" }

// Returns the codes of the languages that needed an edit. Each edit is its own write.
fn keep(
  edit net: Network,
  id: NodeId,
  label: Str,
  number: Size,
  languages: [Language],
) -> List<Text> {
  claim before Network.perform(_, _, request) {
    request is :change(named, :keep(_, version)) and named == label and version.number == number
  }

  project = net.node(id).replica.project
  history = project.history(project.find(label) else fail Refusal.no_such_string)
  from = other_version(history, number) else fail Refusal.no_single_version

  // Keeping in one language can't change what another needs, so they can all be chosen at once.
  needed = languages.filter(language => to_keep(history, from, language) is not none)
  for language in needed {
    _ = net.perform(id, :change(label, :keep(language, copy from)))
  }

  needed.map(language => copy language.code)
}

// Returns a message for each refusal, and then the counts, or the outage that cut the work short.
fn take_in(
  edit net: Network,
  id: NodeId,
  name: Str,
  purpose: Purpose,
  entries: [po.Entry],
) -> List<Text> {
  var receipt = Receipt {}
  ending = {
    intake.take_in(edit net, id, purpose, entries, edit receipt)
    receipt.counts_text(purpose)
  } catch outage {
    outage_text(outage)
  }

  receipt.refusals.map(((key, refusal)) => "{name} refused {key}: {refusal_text(refusal)}")
    + [ending]
}

// The node's release, under a heading.
pub fn release_at(net: Network, id: NodeId, languages: [Language]) -> Release {
  node = net.node(id)
  made = report.release(node.replica.project, languages)
  Release { ..made, text: "\n== release at {node.name} ==\n{made.text}\n" }
}

pub fn settled_text(net: Network) -> Text {
  lost = "{net.tally.lost.with_commas()} of {net.tally.sent.with_noun("message", "messages")} lost"
  "settled at tick {net.now}: so far {lost}, {net.tally.crashes.with_noun("crash", "crashes")}\n"
}

fn refusal_text(refusal: Refusal) -> Text {
  match refusal {
    :no_such_string => "it has no string with that key"
    :key_in_use => "another string has that key"
    :bad_source(:other_placeholders) =>
      "the source has a stray brace, or its two forms have different placeholders"
    :bad_source(reason) => "the source can't be used, since {misfit_text(reason)}"
    :bad_translation(reason) =>
      "the translation doesn't fit the source, since {misfit_text(reason)}"
    :no_such_draft => "no release has listed a draft with that number for the current source"
    :no_such_translation => "it has no translation of the current source with that exact wording"
    :no_matching_source => "it has no source with that key and text"
    :no_matching_translation => "it has no translation of that source with that exact wording"
    :no_single_version => "it has no single other version with that number"
  }
}

fn outage_text(outage: Outage) -> Text {
  match outage {
    :down(name) => "{name} is down"
    :lost_power(name) => "{name} lost power while writing, and didn't confirm the write"
  }
}
