// translations run [SCRIPT]
//
// Exits with 1 if the network can't settle, and with 2 if the options or the script can't be used.
import cli
import io
import system
import ./driver
import ./network { Network, NotSettled, patience_ticks }
import ./script { SyntaxError }

// Merges translations and reviews among simulated nodes, and prints release catalogs.
data Options {
  seed: Int = 1,  // decides the network's faults
  command: Command,
}

type Command =
  | run(script: cli.File?)  // follow a script, from a file or standard input

Options is cli.Cli { seed as "--seed N", command as "COMMAND" }

fn run_script(file: cli.File?, seed: Int) {
  input = io.reader_or_stdin(file?.path()).read_all()
  text = input.utf8() else fail NotUtf8 {}
  parsed = script.parse(text.trim_prefix("\u{FEFF}"))
  var net = Network(parsed.nodes, seed)
  for line in parsed.lines { print(driver.run_line(edit net, parsed, line)) }
}

data NotUtf8 {}

fn print(text: Str) {
  for line in text.lines() { Console.print(line) }
}

fn report_error(exit_code: u8, message: Str) -> u8 {
  io.report(exit_code, "translations: {system.unquoted_line(message)}")
}

fn main() -> u8 {
  options = cli.read<Options>("translations") catch e { return cli.report(e) }
  {
    match options.command {
      :run(file) => run_script(file, options.seed)
    }
  } catch e {
    return match e {
      io.Error(reason) => report_error(2, "{reason}")
      NotUtf8(_) => report_error(2, "the script isn't UTF-8")
      SyntaxError(mistake) => report_error(2, "line {mistake.line_number}: {mistake.message}")
      NotSettled(_) => report_error(
        1,
        "the nodes can't settle: nothing got through in {patience_ticks.with_commas()} ticks",
      )
    }
  }

  0
}
