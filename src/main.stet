// translations run [SCRIPT]
// translations simulate [OPTIONS]
//
// Exits with 1 if the network can't settle, and with 2 if the options, the script or a file that
// it names can't be used.
import cli
import io
import system
import ./crowd
import ./disk { Percent }
import ./driver
import ./messages { settled_text }
import ./network { Conditions, Network, NotSettled, Outage, patience_ticks }
import ./offers { Offers }
import ./po_files { MalformedFile, WrongLanguage }
import ./script { SyntaxError }
import ./simulation { NodeCount, Simulation }

// Merges translations and reviews among simulated nodes, and prints release catalogs.
data Options {
  seed: Int = 1,  // decides all that's random
  command: Command,
}

type Command =
  | run(script: cli.File?)  // follow a script, from a file or standard input
  | simulate(Crowd)         // let a random crowd edit, and print the release

data Crowd {
  nodes: NodeCount = 4,      // how many nodes take part
  edits: Size = 100,         // how many edits they try
  loss: Percent = 25,        // percent of messages that are lost
  duplicates: Percent = 10,  // percent of messages that arrive twice
  delay: Size = 5,           // the most extra ticks that a message takes
  crashes: Percent = 2,      // percent of writes during which the power fails
}

Crowd is cli.Cli
Options is cli.Cli { seed as "--seed N", command as "COMMAND" }

fn run_script(file: cli.File?, seed: Int) {
  input = io.reader_or_stdin(file?.path()).read_all()
  text = input.utf8() else fail NotUtf8 {}
  parsed = script.parse(text.trim_prefix("\u{FEFF}"))
  var net = Network(parsed.nodes, seed), offers = Offers()
  for line in parsed.lines { print(driver.run_line(edit net, edit offers, parsed, line)) }
}

data NotUtf8 {}

fn simulate(options: Crowd, seed: Int) {
  Crowd { nodes, edits, loss, duplicates, delay, crashes } = options
  var run = Simulation(nodes, Conditions { loss, duplicates, delay, crashes }, seed)
  for _ in 0..edits { run.step() }
  run.finish()
  print(
    "edits: {run.confirmed.size} confirmed, {run.refused} refused, {run.interrupted} interrupted"
  )
  print(settled_text(run.net))

  if not run.has_lost_nothing() { panic("a confirmed edit was lost") }
  if not run.nodes_agree() { panic("the nodes print different releases") }
  print("every node has every confirmed edit, and prints this release")
  print(driver.release_at(run.net, 0, crowd.languages).text)
}

fn print(text: Str) {
  for line in text.lines() { Console.print(line) }
}

fn report_error(exit_code: u8, message: Str) -> u8 {
  io.report(exit_code, "translations: {system.unquoted_line(message)}")
}

fn main() -> u8 {
  options = cli.read<Options>("translations") catch e { return cli.report(e) }
  {
    match options.command {
      :run(file) => run_script(file, options.seed)
      :simulate(chosen) => simulate(chosen, options.seed)
    }
  } catch e {
    return match e {
      io.Error(reason) => report_error(2, "{reason}")
      NotUtf8(_) => report_error(2, "the script isn't UTF-8")
      SyntaxError(mistake) => report_error(2, "line {mistake.line_number}: {mistake.message}")
      MalformedFile(bad) =>
        report_error(2, "{bad.file}:{bad.fault.line_number}: {bad.fault.message}")
      WrongLanguage(bad) => report_error(
        2,
        "{bad.file}: its header says that it's in {bad.found}, and not in {bad.wanted}",
      )
      Outage(_) => panic("a simulation's nodes are all up once it has settled")
      NotSettled(_) => report_error(
        1,
        "the nodes can't settle: nothing got through in {patience_ticks.with_commas()} ticks",
      )
    }
  }

  0
}
