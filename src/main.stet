// hexplan [--list] [--width N] [--from FILE [--retune N]] [--save FILE] [FILE]
//
// Reads a scenario, plans its channels and prints the plan.
import cli
import io
import system
import ./hex { Count }
import ./parse { parse, parse_air }
import ./planner
import ./report { Layout, report, saved_text }
import ./scenario { Air, Mistake }

// Assigns radio channels to hexagonal cells. It reads the scenario from FILE, or from standard
// input, in lines such as these:
//
//   channels 12                 the channels are 1 to 12
//   reuse 3                     cells that share one are at least 3 steps apart
//   demand 1 at 0,0 radius 4    these cells need one channel each
//   demand 2 at -1,0 to 1,2     a later line replaces an earlier demand
//   forbid 2 5-7 at 3,0         this cell can't use these
//   pin 4 at 0,0                this cell has to have this one
//   hold 0,0 radius 2           with --from, spare these cells, and never move them for --retune
//   lattice 2,1 -1,3            repeat along these vectors (optional)
//
// A hold yields to a pin, and as a last resort to a cell that has no channel, even where a larger
// --retune would have spared it. A pin prevents that. The --from file is believed, even if it was
// cut short. A shortage of channels can make planning take 100 times as long, or more.
data Options {
  file: cli.FileOrDash?,
  list: Bool,          // show the map as a table, with a line for each cell
  width: Width = 100,  // cut the drawing into strips of at most N characters
  from: cli.File?,     // re-plan from the plan on the air, which was saved in FILE
  retune: Count?,      // with --from, move at most N on-air channels to make room (0 by default)
  save: cli.File?,     // write the plan to FILE, which can't be the scenario, before printing it
} where retune is none or from is not none, "--retune needs --from"

type Width = Int where it >= 1

Options is cli.Cli { file as "FILE", from as "--from FILE", save as "--save FILE" }

// The scenario's named file is never overwritten, and saving is the only way to change a file.
claim before io.save(saved, _, _) {
  any io.reader_or_stdin(named) returned _ {
    if named is some(path) { io.is_same_file(path, saved) returned false }
  }
}

claim never uses files except [files.read, io.save]

fn complain(exit_code: u8, message: Str) -> u8 {
  io.report(exit_code, "hexplan: {system.unquoted_line(message)}")
}

fn read_input(file: cli.FileOrDash?) -> List<u8> {
  reader = io.reader_or_stdin(file?.path())
  reader.read_all()
}

fn read_air(file: cli.File) -> Air {
  reader = io.reader(file.path())
  parse_air(reader.read_all())
}

fn main() -> u8 {
  // A command that's refused saves nothing.
  claim if result is 1 | 2 { io.save never returned _ }

  options = cli.read<Options>("hexplan", reject_repeats: true) catch e { return cli.report(e) }
  input = read_input(options.file) catch e { return complain(2, "{e}") }
  if options.save is some(file) and options.file is some(named) and named.path() is some(path) {
    is_scenario = io.is_same_file(path, file.path()) catch e { return complain(2, "{e}") }
    if is_scenario {
      return complain(2, "--save would overwrite the scenario, {named.text()}")
    }
  }

  text = input.utf8() else return complain(1, "the scenario isn't UTF-8 text")
  var air: Air? = none
  if options.from is some(file) {
    air = read_air(file) catch e {
      return match e {
        io.Error(error) => complain(2, "{error}")
        Mistake(mistake) => complain(1, "{file.text()}: {mistake.describe()}")
      }
    }
  }

  solution = planner.solve(parse(text), air, options.retune else 0) catch mistake {
    return complain(1, mistake.describe())
  }

  layout: Layout = if options.list { :list } else { :drawing(options.width) }

  // The report is made first, so that running out of memory can't save a plan that nobody sees.
  output = report(solution, layout)
  if options.save is some(file) {
    io.save(file.path(), saved_text(solution.plan)) catch e { return complain(2, "{e}") }
  }

  io.with_stdout(print => print(output)) catch e {
    return complain(3, "the output is incomplete: {e.text()}")
  }

  0
}
