// The command, which is the only module that touches files.
import cli
import file_details
import io
import printf
import ./paging { LinesPerSheet }
import ./parser
import ./plan { Plan }
import ./report { report }
import ./svg

const program = "dialogue-sheets"

const not_checked_warning =
  "conditions weren't checked, so a player may get stuck at lines that aren't marked"

// A file is only ever replaced or removed once it has been found to be one of our sheets.
claim before io.save(path, _) { was_free_or_ours(path) }
claim before io.remove(path, _) { is_our_sheet(path, _) returned true }
claim never uses files except [files.read, io.make_folders, io.save, io.remove]

spec fn was_free_or_ours(path: Path) -> Bool {
  io.exists(path) returned false or is_our_sheet(path, _) returned true
}

// Lays out a branching game conversation.
data Options {
  file: cli.File,             // the conversation
  out: cli.File?,             // save the sheets in this folder, as sheet-1.svg and so on
  lines: LinesPerSheet = 20,  // the most lines of dialogue on one sheet
  skip_relays: Bool,          // leave out the empty lines that only pass a player on
}

Options is cli.Cli {
  file as "FILE", out as "-o --out FOLDER", lines as "--lines N", skip_relays as "--skip-relays"
}

type Failure = invalid(parser.Invalid) | read_failed(Text) | write_failed(Text) | pipe_closed

// Something else has the name that this sheet needs.
type NameTaken { number: Int }

fn NameTaken.message(self, folder: Str) -> Text {
  path = "{folder.trim_end_chars("/")}/{svg.file_name(@number)}"
  "{path}: this isn't a sheet that was saved under that name, so nothing was saved"
}

fn run(options: Options) {
  source = io.read_text(options.file.path()) catch e { fail Failure.read_failed(e.unquoted()) }
  conversation = parser.parse(source) catch e { fail Failure.invalid(e) }
  plan = if options.skip_relays {
    Plan.without_relays(conversation, options.lines)
  } else {
    Plan(conversation, options.lines)
  }

  if options.out is some(folder) {
    save_sheets(plan, folder.path()) catch e {
      fail Failure.write_failed(match e {
        NameTaken(taken) => taken.message(folder.text())
        io.Error(error) => error.unquoted()
      })
    }
  }

  print_report(plan, options.file.text())
}

fn print_report(plan: Plan, file_name: Str) {
  claim if succeeds { (complain called) == (plan.verdict is :not_checked) }

  // A reader that leaves early, as `head` does, may well have seen the summary.
  var is_closed = false
  io.write_stdout(report(plan)) catch e {
    if e.reason is not :closed { fail Failure.write_failed(e.unquoted()) }
    is_closed = true
  }

  if plan.verdict is :not_checked { complain("{file_name}: {not_checked_warning}") }
  if is_closed { fail Failure.pipe_closed }
}

fn sheet_path(folder: Path, number: Int) -> Path { "{folder}/{svg.file_name(number)}" }

fn save_sheets(plan: Plan, folder: Path) {
  claim if fails NameTaken(_) { io.save never called and io.remove never called }

  count = plan.paging.sheets.size
  io.make_folders(folder)
  paths = List.filled_by(count, sheet => sheet_path(folder, sheet + 1))
  for sheet, path in paths {
    invariant every done in paths[..sheet] { was_free_or_ours(done) }

    if io.exists(path) and not is_our_sheet(path, sheet + 1) {
      fail NameTaken { number: sheet + 1 }
    }
  }

  // Sheets can be made again, so they aren't worth a sync each.
  painter = svg.Painter(plan)
  for sheet, path in paths { io.save(path, painter.sheet(sheet), durable: false) }

  remove_leftovers(folder, count)
}

// Sheets from an earlier, longer run would pass for part of this one.
fn remove_leftovers(folder: Path, sheet_count: Int) {
  for name in io.list_names(folder) {
    number = svg.sheet_number(name) else continue
    if number <= sheet_count { continue }

    // A file that we may not read could be anyone's.
    path = sheet_path(folder, number)
    is_ours = is_our_sheet(path, number) catch io.Error { reason: :denied, .. } { false }
    if is_ours { io.remove(path, durable: false) }
  }
}

// A sheet under another number is a copy that someone has kept.
fn is_our_sheet(path: Path, number: Int) -> Bool {
  file_details.metadata(path, follow: false)?.kind == :file and svg.is_sheet(io.read(path), number)
}

fn complain(message: Str) { io.print_error(printf.replace_control_chars(message)) }

fn main() -> u8 {
  options = cli.read<Options>(program) catch e { return cli.report(e) }
  run(options) catch failure {
    match failure {
      :invalid(invalid) => for problem in invalid.problems {
        complain("{options.file.text()}:{problem.row}: {problem.mistake.message()}")
      }
      :read_failed(message) | :write_failed(message) => complain("{program}: {message}")
      :pipe_closed => {}
    }

    return match failure {
      :invalid(_) => 1
      :read_failed(_) => 2
      :write_failed(_) => 3
      :pipe_closed => 141  // as for any program that SIGPIPE ends
    }
  }

  0
}
