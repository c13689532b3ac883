// decklog --tanks FILE --verbs FILE [--tolerance N] LOG...
import cli
import io
import system
import ./checks { Tolerance }
import ./lists { Mistake }
import ./reader { Reader }
import ./report
import ./voyage { Voyage }

// Rebuilds the ballast transfers in a ship's deck logs, and prints each tank's level history.
data Options {
  tanks: cli.File,  // a CSV file with the columns name, aliases, capacity_litres, opening_litres
  // on each line a verb, a comma and fill, discharge, transfer, valve or sounding, or a word that
  // marks another liquid, a comma and ignore
  verbs: cli.File,
  tolerance: Tolerance = 1,  // the percentage of a tank's capacity by which a sounding may differ
  logs: Logs,                // the deck logs, oldest first, with one entry on each line
}

type Logs = List<cli.File> where it.size > 0

Options is cli.Cli {
  tanks as "-t --tanks", verbs as "-v --verbs", tolerance as "--tolerance N", logs as "LOG"
}

// Also returns whether the verb list has a sounding verb.
fn read_voyage(options: Options) -> (Voyage, Bool) {
  tanks = lists.read_tanks(io.read_text(options.tanks.path())) catch Mistake(mistake) {
    fail in_file(options.tanks, mistake)
  }

  verbs = lists.read_verbs(io.read_text(options.verbs.path())) catch Mistake(mistake) {
    fail in_file(options.verbs, mistake)
  }

  reader = Reader.new(tanks, verbs)

  refuse_repeats(options.logs)
  var logged = Voyage.new(tanks, options.tolerance)
  for log in options.logs { read_log(edit logged, reader, log) }
  (logged, verbs.any(verb => verb.meaning is :sounding))
}

fn read_log(edit logged: Voyage, reader: Reader, log: cli.File) {
  // The lines that are passed on are numbered 1, 2, 3 and so on, under this log's name.
  claim before Voyage.add_line(log: name, line: number) {
    name == log.text() and number == Voyage.add_line.calls.size + 1
  }

  var line = 0
  io.reader(log.path()).each_line(bytes => {
    line += 1
    logged.add_line(reader, log.text(), line, bytes)
  })
}

// Overlapping wildcards can name a log twice, which would double each of its transfers.
fn refuse_repeats(logs: [cli.File]) {
  var seen = Set<(Int, Int)>()
  for log in logs {
    stat = io.stat(log.path()) else continue  // Reading it will report that it's missing.
    if not seen.add((stat.device, stat.inode)) {
      fail in_file(log, Mistake { message: "this log is given twice" })
    }
  }
}

fn in_file(file: cli.File, mistake: Mistake) -> Mistake {
  Mistake { message: "{file.text()}: {mistake.message}" }
}

fn main() -> u8 {
  options = cli.read<Options>("decklog") catch e { return cli.report(e) }
  (logged, has_sounding_verb) = read_voyage(options) catch e {
    return match e {
      Mistake(mistake) => io.report(2, "decklog: {system.unquoted_line(mistake.message)}")
      io.Error(error) => io.report(2, "decklog: {error}")
    }
  }

  io.with_stdout(add => report.write(logged, has_sounding_verb, add)) catch e {
    return io.report(3, "decklog: the report is incomplete: {e}")
  }

  if logged.has_findings() { 1 } else { 0 }
}
