// The command, which is the only module that touches files.
import cli
import io
import printf
import ./paging { LinesPerSheet }
import ./parser
import ./plan { Plan }
import ./report { report }

const program = "dialogue-sheets"

// Lays out a branching game conversation.
data Options {
  file: cli.File,             // the conversation
  lines: LinesPerSheet = 24,  // the most lines of dialogue on one sheet
}

Options is cli.Cli { file as "FILE", lines as "--lines N" }

type Failure = invalid(parser.Invalid) | read_failed(Text) | write_failed(Text)

fn run(options: Options) {
  source = io.read_text(options.file.path()) catch e { fail Failure.read_failed(e.unquoted()) }
  conversation = parser.parse(source) catch e { fail Failure.invalid(e) }
  findings = report(Plan(conversation, options.lines))
  io.with_stdout(add => add(findings)) catch e { fail Failure.write_failed(e.unquoted()) }
}

fn complain(message: Str) { io.print_error(printf.replace_control_chars(message)) }

fn main() -> u8 {
  options = cli.read<Options>(program) catch e { return cli.report(e) }
  run(options) catch failure {
    match failure {
      :invalid(invalid) => for problem in invalid.problems {
        complain("{options.file.text()}:{problem.row}: {problem.mistake.message()}")
      }
      :read_failed(message) | :write_failed(message) => complain("{program}: {message}")
    }

    return match failure {
      :invalid(_) => 1
      :read_failed(_) => 2
      :write_failed(_) => 3
    }
  }

  0
}
