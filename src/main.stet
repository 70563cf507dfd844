// blockdiagram [FILE] [-o OUT] [--text]
//
// Reads signal equations, and writes an SVG handout that reduces their block diagram step by step.
import cli
import io
import system
import ./handout
import ./lesson

// Draws signal equations as a block diagram, and reduces it step by step.
data Options {
  file: cli.File?,  // the equations (standard input if there's no file)
  out: cli.File?,   // save the handout here, and don't print it
  text: Bool,       // write the steps as plain text, without pictures
}

Options is cli.Cli { file as "FILE", out as "-o --out" }

// The ways that a run can fail. Each one holds the message for the user.
type Failure = refused(Text) | read_failed(Text) | write_failed(Text)

// Nothing is written unless the equations were accepted.
claim before io.save_or_print(_, _) { lesson.of returned _ }
claim never uses files except [files.read, io.save_or_print]

fn not_written(cause: io.Error) -> Failure {
  :write_failed("the handout wasn't written: {cause.text()}")
}

// Returns none if the equations are in `old_output`, the file that the handout would replace.
fn read_equations(operand: cli.File?, old_output: io.Stat?) -> List<u8>? {
  if old_output is some(replaced) {
    if operand is some(file) {
      if io.stat(file.path()) is some(named) and named.is_same_file(replaced) { return none }
    } else if io.open_stdin() is some(redirected) {
      return if redirected.stat().is_same_file(replaced) { none } else { redirected.read_all() }
    }
  }

  io.reader_or_stdin(operand?.path()).read_all()
}

fn run(options: Options) {
  // What's drawn or printed is the lesson that `lesson.of` made, so its claims cover the handout.
  claim before handout.svg(drawn) {
    any lesson.of(_) returned made { identical(made, drawn) }
  }

  claim before lesson.Lesson.plain(told) {
    any lesson.of(_) returned made { identical(made, told) }
  }

  old_output = (if options.out is some(out) { io.stat(out.path()) } else { none }) catch e {
    fail not_written(e)
  }

  contents = read_equations(options.file, old_output) catch e { fail Failure.read_failed("{e}") }
  bytes = contents else fail Failure.read_failed("the handout would overwrite the equations")
  equations = bytes.utf8() else fail Failure.refused("the equations aren't UTF-8")
  taught = lesson.of(equations) catch e { fail Failure.refused(e.text()) }
  output = if options.text { taught.plain() } else { handout.svg(taught) }
  io.save_or_print(options.out?.path(), add => add(output)) catch e { fail not_written(e) }
}

// Prints the message on standard error, with any control characters escaped, and returns the code.
fn report_error(exit_code: u8, message: Str) -> u8 {
  io.report(exit_code, "blockdiagram: {system.unquoted_line(message)}")
}

fn main() -> u8 {
  options = cli.read<Options>("blockdiagram") catch e { return cli.report(e) }
  run(options) catch failure {
    return match failure {
      :refused(message) => report_error(1, message)
      :read_failed(message) => report_error(2, message)
      :write_failed(message) => report_error(3, message)
    }
  }

  0
}
