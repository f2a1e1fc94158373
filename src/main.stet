// heatscore [--announce] [FILE]
//
// Reads a heat file, or standard input if there's none, and prints the results.
import cli
import io
import system
import ./announcer { announcement }
import ./heat_file
import ./report { report }

// Ranks a surfing heat from the judges' marks, and shows the score that each trailing surfer needs.
// It reads FILE, or standard input if there's none. The lines of a heat file look like this:
//
//   heat Quarterfinal 2        a title, if you like
//   judges 5                   3 or more
//   advance 2                  how many surfers go through
//   penalty halve              or remove, for an offender's second-best wave
//   limit 10                   2 or more, if only each surfer's first waves count
//   surfer Red Ana Souza       a jersey, and a name if you like
//   wave Red 7 7.5 - 8 7.5     a mark from each judge, or - if it's missing
//   interference Red           a second one disqualifies
data Options {
  file: cli.FileOrDash?,
  announce: Bool,  // after the report, list what each surfer needs for every place
}

Options is cli.Cli { file as "FILE" }

fn main() -> u8 {
  // The reader gets the input whole. Once the options are read, there's no success without it.
  claim before heat_file.parse(text) { io.Reader.read_all returned text }
  claim if result == 0 { heat_file.parse called or cli.read failed _ }

  // Results are printed only if the reader finds no mistake, and success means that they all were.
  claim if heat_file.parse failed _ { result == 1 and io.printed() == "".bytes }
  claim before io.with_stdout(_) { heat_file.parse returned _ }
  claim if result == 0 {
    not (heat_file.parse called) or any cli.read<Options>(_) returned asked {
      any heat_file.parse(_) returned heat {
        io.printed()
          == if asked.announce {
            report(heat).bytes + "\n".bytes + announcement(heat).bytes
          } else {
            report(heat).bytes
          }
      }
    }
  }

  options = cli.read<Options>("heatscore") catch e { return cli.report(e) }
  input = io.reader_or_stdin(options.file?.path()).read_all() catch e {
    return io.report(2, "heatscore: {e}")
  }

  heat = heat_file.parse(input) catch mistake {
    return io.report(1, "heatscore: {system.unquoted_line(mistake.message())}")
  }

  var output = report(heat)
  if options.announce { output.add("\n{announcement(heat)}") }
  io.with_stdout(print => print(output)) catch e {
    return io.report(3, "heatscore: the output is incomplete: {e}")
  }

  0
}
