import cli
import io
import system
import ./report/report
import ./sim/generate { Shape, generate }
import ./sim/line { is_valid_duration }
import ./sim/parse { parse }
import ./sim/simulation
import ./sim/warnings { warnings }

// Simulates servers that find orphaned remote calls, and adopt or cancel them.
type Command =
  | run(file: cli.FileOrDash, Run)  // run a scenario, and report on it
  | generate(Shape)                 // print a random scenario

type Period = Duration where is_valid_duration(it), "has to be whole milliseconds, up to a year"

data Run {
  grace: Period?,     // use this grace period instead of the scenario's
  failover: Period?,  // give up on a host that's silent for this long, whatever the scenario says
  seed: Int?,         // use this seed for the network instead of the scenario's
  totals: Bool,       // print only the totals
  brief: Bool,        // print only each job's answer and failovers
} where not (brief and totals), "--brief and --totals can't be used together"

Command is cli.Cli
Run is cli.Cli { grace as "--grace TIME", failover as "--failover TIME" }

fn report_error(exit_code: u8, message: Str) -> u8 {
  io.report(exit_code, "orphans: {system.unquoted_line(message)}")
}

fn print(text: Str) -> u8 {
  io.with_stdout(add => add(text)) catch e {
    return report_error(3, "the output is incomplete: {e}")
  }

  0
}

fn run(file: cli.FileOrDash, options: Run) -> u8 {
  bytes = (io.reader_or_stdin(file.path()).read_all()) catch e { return report_error(2, "{e}") }
  text = bytes.utf8() else return report_error(1, "the scenario isn't UTF-8")
  var scenario = parse(text) catch mistake {
    return report_error(1, "line {mistake.line_number}: {mistake.message}")
  }

  if options.grace is some(grace) { scenario.timing.grace = grace }
  if options.seed is some(seed) { scenario.seed = seed }
  if options.failover is some(time) {
    if scenario.timing.failover_refusal(time) is some(refusal) { return report_error(2, refusal) }
    scenario.timing.failover = time
  }

  for warning in warnings(scenario) { io.print_error("orphans: warning: {warning}") }
  log = simulation.run(scenario)
  if options.brief { return print(report.brief_report(log)) }
  print(if options.totals { report.totals_report(log) } else { report.full_report(log) })
}

fn main() -> u8 {
  command = cli.read<Command>("orphans") catch e { return cli.report(e) }
  match command {
    :run(file, options) => run(file, options)
    :generate(shape) => print(generate(shape))
  }
}
