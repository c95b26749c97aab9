// Reads a script, which says what people do on each node and what happens to the network. README.md
// lists the commands. Words are quoted as in a shell.
import json
import shlex
import ./disk { Percent }
import ./edits { Edit, Request }
import ./intake { Purpose }
import ./network { Conditions, NodeId }
import ./replica { BatchSize }
import ./wording { Language, Name, PluralForms, SourceForms }

pub type Action =
  | perform(Request)
  | adopt(label: Text, Language, draft_number: Size)
  | keep(label: Text, version_number: Size)
  | take_in(Purpose, file: Text)
  | release
  | export(Language, formula: Text, file: Text)
  | set_online(Bool)
  | sync(peer: NodeId)
  | crash
  | tear(written: Percent)
  | restart

pub type Step = on(NodeId, Action) | network(Conditions) | wait(ticks: Size) | settle

pub data Line { number: Int, step: Step }

pub data Script {
  nodes: List<Text> = [],
  languages: List<Language> = [],
  formulas: Map<Text, Text> = Map(),  // From each language's latest `plurals` line so far.
  lines: List<Line> = [],
}

pub data SyntaxError { line_number: Int, message: Text }

data Mistake { message: Text }

pub fn parse(text: Str) -> Script {
  var script = Script {}
  for index, line in text.lines() {
    script.add_line(line, index + 1) catch e {
      fail SyntaxError { line_number: index + 1, message: e.message }
    }
  }

  script
}

fn Script.add_line(edit self, line: Str, number: Int) {
  words = shlex.split(line, skip_comments: true)
    else fail Mistake { message: "a quote or an escape isn't finished" }
  match words {
    [] => {}
    ["nodes", _, ..] => {
      @nodes.extend(words[1..])
      check_names(@nodes)
    }
    ["language", code, ..] => {
      check_names(@languages.map(known => copy known.code) + [code])
      check_names(words[2..])
      plural_forms = PluralForms.of(copy words[2..])
        else fail Mistake { message: "a language needs its plural forms, such as: one other" }
      @languages.push(Language { code, plural_forms })
    }
    ["plurals", code, formula] => @formulas[@language(code).code] = formula
    ["plurals", ..] => fail Mistake {
      message: "expected plurals LANGUAGE FORMULA, with the formula in quotes",
    }
    else => @lines.push(Line { number, step: @step(words) })
  }
}

fn Script.step(self, words: [Text]) -> Step {
  if words[0].strip_suffix(":") is some(name) { return :on(@node(name), @action(words[1..])) }
  match words {
    ["network", ..] => :network(conditions(words[1..]))
    ["wait", ticks] => :wait(count(ticks))
    ["settle"] => :settle
    else => fail Mistake {
      message: "expected nodes NAME..., language CODE FORM..., plurals LANGUAGE FORMULA, network, wait TICKS, settle or NODE: ACTION",
    }
  }
}

fn Script.action(self, words: [Text]) -> Action {
  match words {
    ["add", key, ..] => :perform(:add(name(key), source_forms(words[2..])))
    ["reword", key, ..] => change(key, :reword(source_forms(words[2..])))
    ["rename", key, new_key] => change(key, :rename(name(new_key)))
    ["remove", key] => change(key, :remove)
    ["translate", key, code, _, ..] => change(key, :translate(@language(code), words[3..]))
    ["approve", key, code, _, ..] => change(key, :approve(@language(code), words[3..]))
    ["adopt", key, code, number] => :adopt(key, @language(code), count(number))
    ["keep", key, number] => :keep(key, count(number))
    ["template", file] => :take_in(:template(false), file)
    ["template", file, "prune"] => :take_in(:template(true), file)
    ["import", code, file] => :take_in(:translations(@language(code)), file)
    ["review", code, file] => :take_in(:approvals(@language(code)), file)
    ["release"] => :release
    ["export", code, file] => :export(@language(code), @formula(code), file)
    ["online"] => :set_online(true)
    ["offline"] => :set_online(false)
    ["sync", peer] => :sync(@node(peer))
    ["crash"] => :crash
    ["tear", written] => :tear(percent(written))
    ["restart"] => :restart
    else => fail Mistake { message: usage(words.first() else "") }
  }
}

const actions: List<Text> = [
  "add KEY TEXT [PLURAL]",
  "reword KEY TEXT [PLURAL]",
  "rename KEY NEW_KEY",
  "remove KEY",
  "translate KEY LANGUAGE FORM...",
  "approve KEY LANGUAGE FORM...",
  "adopt KEY LANGUAGE DRAFT_NUMBER",
  "keep KEY VERSION",
  "template FILE [prune]",
  "import LANGUAGE FILE",
  "review LANGUAGE FILE",
  "release",
  "export LANGUAGE FILE",
  "online",
  "offline",
  "sync NODE",
  "crash",
  "tear PERCENT",
  "restart",
]

fn usage(verb: Str) -> Text {
  if actions.first_where(action => action.cut(' ').0 == verb) is some(action) {
    return "expected {action}"
  }

  "expected one of these actions: {actions.map(action => action.cut(' ').0).join(", ")}"
}

fn change(label: Str, wanted: Edit) -> Action { :perform(:change(label, wanted)) }

fn Script.node(self, word: Str) -> NodeId {
  @nodes.find_where(known => known == word)
    else fail Mistake { message: "{json.quote(word)} isn't on an earlier nodes line" }
}

fn Script.language(self, code: Str) -> Language {
  @languages.first_where(known => known.code == code)
    else fail Mistake { message: "{json.quote(code)} isn't on an earlier language line" }
}

fn Script.formula(self, code: Str) -> Text {
  @formulas.get(code)
    else fail Mistake { message: "{json.quote(code)} isn't on an earlier plurals line" }
}

// A condition that isn't named goes back to its default.
fn conditions(words: [Text]) -> Conditions {
  var chosen = Conditions {}
  for pair in words.chunks(2) {
    match pair {
      ["loss", value] => chosen.loss = percent(value)
      ["duplicates", value] => chosen.duplicates = percent(value)
      ["crashes", value] => chosen.crashes = percent(value)
      ["delay", value] => chosen.delay = count(value)
      ["batch", value] => chosen.batch = BatchSize.of(count(value))
        else fail Mistake { message: "a batch needs room for a fact" }
      else => fail Mistake {
        message: "expected loss, duplicates, crashes, delay or batch, and then a number",
      }
    }
  }

  chosen
}

fn source_forms(words: [Text]) -> SourceForms {
  SourceForms.of(copy words)
    else fail Mistake { message: "a source is one text in quotes, or a singular and a plural" }
}

fn name(word: Str) -> Name {
  Name.of(copy word) else fail Mistake {
    message: "{json.quote(word)} isn't a name, of ASCII letters, digits and ._-@/",
  }
}

// Each has to be a name, and differ from the others.
fn check_names(words: [Text]) {
  var seen = Set<Text>()
  for word in words {
    if not seen.add(name(word)) { fail Mistake { message: "{word} is declared twice" } }
  }
}

fn count(word: Str) -> Size {
  if word.to_int() is some(number) and Size.of(number) is some(size) { return size }
  fail Mistake { message: "{json.quote(word)} isn't a count" }
}

fn percent(word: Str) -> Percent {
  if word.to_int() is some(number) and Percent.of(number) is some(chance) { return chance }
  fail Mistake { message: "{json.quote(word)} isn't a number from 0 to 100" }
}
