// The command line and the files. Everything else takes bytes and returns bytes.
import cli
import cores
import io
import system
import ./archive { NoSuchPart, Unreadable }
import ./interval_option
import ./packer { CrInHeading }
import ./pitch { Interval }
import ./printer { Printout }
import ./query
import ./report
import ./survey { Survey }
import ./transposer { Unwritable }

// Every file is saved by the one call that does it whole or not at all.
claim never uses files except [files.read, io.save_or_print]

// No command saves to a file until the system has said that it isn't one that was read.
claim before io.save_or_print(output, _) {
  if output is some(path) {
    every io.read(input, _) returned _ { io.is_same_file(path, input) returned false }
  }
}

// Packs a score by finding where one instrument copies another, and gets it back exactly.
data Options { command: Command }

type Command =
  | pack(score: cli.File, packed: cli.File)             // pack a score, and list who follows whom
  | unpack(packed: cli.File, Output)                    // print the whole score
  | extract(packed: cli.File, part: Text, Extraction)   // print one part
  | list(packed: cli.File, Listing)                     // list who follows whom
  | partners(packed: cli.File, part: Text?, Selection)  // list who really plays with whom

data Listing {
  passages: Bool,  // list each passage, with its bars and its interval
}

data Selection {
  least: Text?,  // the fewest bars that make a shared rhythm or a doubling count (default: 1)
  bars: Text?,   // show only these bars, as in 4-9 or 4
}

data Output {
  out: cli.File?,  // write to this file
}

data Extraction {
  out: cli.File?,  // write to this file
  up: Text?,       // transpose the part up, by an interval such as M2, P5 or m10
  down: Text?,     // transpose it down
}

Options is cli.Cli { command as "COMMAND" }
Listing is cli.Cli
Selection is cli.Cli { least as "--least N", bars as "--bars A-B" }
Output is cli.Cli { out as "-o --out FILE" }

Extraction is cli.Cli {
  out as "-o --out FILE", up as "--up INTERVAL", down as "--down INTERVAL"
}

type Failure =
  | bad_input(Text)
  | bad_argument(Text)
  | write_failed(io.Error)
  | cannot_transpose(Text)  // The interval is wrong, or a note has no name where it would go.
  | stderr_in_the_way       // It has been sent to the input, or pack would save through it.

fn Failure.exit_code(self) -> u8 {
  match self {
    :bad_input(_) => 1
    :bad_argument(_) | :cannot_transpose(_) | :stderr_in_the_way => 2
    :write_failed(_) => 3
  }
}

fn Failure.message(self) -> Text? {
  match self {
    :bad_input(reason) | :bad_argument(reason) | :cannot_transpose(reason) => reason
    :write_failed(e) => "{e}"
    :stderr_in_the_way => none  // It could only go into the file that the refusal is protecting.
  }
}

// A message mustn't spoil one of the user's files. So main keeps one back if standard error has
// been sent to a file that's guarded from it.
data Guarded { from_any_message: List<cli.File> = [], from_cannot_transpose: List<cli.File> = [] }

fn guarded_files(command: Command) -> Guarded {
  match command {
    :pack(_, packed) | :partners(packed, _, _) => Guarded { from_any_message: [packed] }
    :extract(packed, _, options) => Guarded {
      from_cannot_transpose: if options.out is some(out) { [packed, out] } else { [packed] },
    }
    :unpack(_, _) | :list(_, _) => Guarded {}
  }
}

// Whether standard error is known to be one of these files.
fn receive_messages(files: [cli.File]) -> Bool {
  files.any(file => is_sent_to("/dev/stderr", file.path()) catch _ { false })
}

// Reads a command's input, unless that's also where its output or its messages would go.
fn read(input: Path, output: Path?) -> List<u8> fails Failure {
  contents = io.read(input) catch e { fail :bad_argument("{e}") }
  if is_sent_to("/dev/stderr", input) { fail :stderr_in_the_way }
  if (output is some(path) and would_overwrite(path, input)) or is_sent_to("/dev/stdout", input) {
    fail :bad_argument("the output would overwrite the input")
  }

  contents
}

fn would_overwrite(output: Path, other: Path) -> Bool fails Failure {
  io.is_same_file(output, other) catch e { fail :write_failed(e) }
}

// Whether a standard stream has been sent to this file, as by `>> FILE`. A terminal doesn't count.
fn is_sent_to(stream: Path, file: Path) -> Bool fails Failure {
  if not would_overwrite(stream, file) { return false }
  details = io.stat(file) catch e { fail :bad_argument("{e}") }
  details?.kind is some(:file)
}

// Saves a file whole or not at all, or prints if there's no `output`.
fn write(bytes: [u8], output: Path?) fails Failure {
  claim if succeeds { io.save_or_print(output, _) returned _ }

  io.save_or_print(output, add => add(bytes)) catch e { fail :write_failed(e) }
}

fn print(printout: Printout, output: cli.File?) fails Failure {
  io.save_or_print(output?.path(), add => printout.each_page(add)) catch e { fail :write_failed(e) }
}

fn read_score(score: cli.File, packed: cli.File) -> List<u8> fails Failure {
  text = read(score.path(), packed.path())
  if would_overwrite(packed.path(), "/dev/stdout") {
    fail :bad_argument("the packed file can't go to standard output, since the list does")
  }

  text
}

// Whether saving here would add to what a file holds. A link to the file that standard error has
// been sent to, such as /dev/stderr, isn't replaced but written through that stream.
fn would_add_to_file(path: Path) -> Bool fails io.Error {
  io.is_same_file(path, "/dev/stderr")
    and io.stat_no_follow(path)?.kind is not some(:file)
    and io.stat(path) is some(details)
    and details.kind is :file
    and details.size > 0
}

// Fails if saving here would lose anything but a packed score, or if it can't find out. Reading a
// device or a pipe could wait, or use up what it holds, so only an ordinary file is opened.
fn check_replaceable(packed: cli.File) fails Failure {
  would_spoil = would_add_to_file(packed.path()) catch e { fail :bad_argument("{e}") }
  if would_spoil { fail :stderr_in_the_way }
  found = io.stat(packed.path()) catch e { fail :bad_argument("{e}") }
  details = found else return
  if details.kind is not :file or details.size == 0 { return }
  start = io.open(packed.path()).read_exact(0, archive.signature.size) catch e {
    fail :bad_argument("{e}")
  }

  if start != archive.signature {
    fail :bad_argument("{packed.text()}: it isn't a packed score, so pack won't replace it")
  }
}

// When it was last looked at, there was no ordinary file at this path, or an empty one, or one that
// began as FORMAT.md says that a packed file does.
spec fn had_nothing_to_lose(path: Path) -> Bool {
  last io.stat(path) returned found
    and if found is some(details) and details.kind is :file {
      details.size == 0
        or (last io.File.read_exact(file, at) returned some(start)
          and file.name == path.display()
          and at == 0
          and start == "ODP\u{1}".bytes)
    }
}

fn pack(score: cli.File, packed: cli.File) fails Failure {
  // What it saves is the file that was checked against the score that it read.
  claim before write(bytes, output) {
    output is none or any packer.pack(given) returned checked {
      bytes == checked.file and any io.read(_, _) returned contents { contents == given }
    }
  }

  // It never replaces a file that holds anything but a packed score.
  claim before io.save_or_print(output, _) {
    if output is some(path) { had_nothing_to_lose(path) }
  }

  // If it refuses the score or the place to save it, it hasn't begun to save, or to print the list.
  claim if fails :bad_input(_) | :bad_argument(_) | :cannot_transpose(_) | :stderr_in_the_way {
    io.save_or_print never called
  }

  claim never uses io.save_or_print except [write]

  // If it succeeds, that file has been saved, so the score can be thrown away.
  claim if succeeds {
    any write(_, output) returned _ { output is not none }
  }

  text = read_score(score, packed) catch :write_failed(e) {
    // A place that can't be looked at may hold anything, unless no file could have that path.
    fail if e.reason is :invalid { :write_failed(e) } else { :bad_argument("{e}") }
  }

  check_replaceable(packed)
  result = packer.pack(text) catch e { fail :bad_input("{score.text()}: {e}") }
  check_replaceable(packed)  // Packing takes a while, and something else may have saved there.
  write(result.file, packed.path())
  write(result.list, output: none)
}

// Makes some text from a packed file. `to_text` words any failure that's the command's own.
fn convert<T: Owned>(
  packed: cli.File,
  out: cli.File?,
  to_text: fn([u8]) -> T fails Unreadable | NoSuchPart | Failure,
) -> T fails Failure {
  file = read(packed.path(), out?.path())
  to_text(file) catch failure {
    match failure {
      Unreadable(e) => fail :bad_input("{packed.text()}: {e}")
      NoSuchPart(e) => fail :bad_argument("{packed.text()}: {e}")
      Failure(own) => fail own
    }
  }
}

fn transpose(packed: cli.File, file: [u8], part: Str, interval: Interval) -> Printout
    fails Unreadable | NoSuchPart | Failure {
  packer.transpose(file, part, interval) catch failure {
    match failure {
      Unwritable(e) => fail Failure.cannot_transpose("{packed.text()}: {e}")
      CrInHeading(e) => fail Failure.bad_input("{packed.text()}: {e}")
      else => fail failure
    }
  }
}

fn extract(packed: cli.File, part: Str, options: Extraction) fails Failure {
  // If it refuses, it hasn't begun to print or to save.
  claim if fails :bad_input(_) | :bad_argument(_) | :cannot_transpose(_) | :stderr_in_the_way {
    io.save_or_print never called
  }

  asked = interval_option.parse(options.up, options.down) catch e { fail :cannot_transpose("{e}") }
  printout = convert(packed, options.out, file => match asked {
    none => packer.extract(file, part)
    some(interval) => transpose(packed, file, part, interval)
  })

  print(printout, options.out)
}

fn print_partners(packed: cli.File, part: Text?, selection: Selection) fails Failure {
  asked = query.parse(selection.least, selection.bars) catch e { fail :bad_argument(e.message) }
  survey = convert(packed, out: none, file => Survey(file, part))
  io.save_or_print(none, add => survey.each_part(asked, add)) catch e { fail :write_failed(e) }
}

fn run(command: Command) fails Failure {
  match command {
    :pack(score, packed) => pack(score, packed)
    :unpack(packed, output) =>
      print(convert(packed, output.out, file => packer.unpack(file)), output.out)
    :extract(packed, part, options) => extract(packed, part, options)
    :list(packed, listing) => {
      detail: report.Detail = if listing.passages { :passages } else { :totals }
      write(convert(packed, out: none, file => packer.list(file, detail)), output: none)
    }
    :partners(packed, part, selection) => print_partners(packed, part, selection)
  }
}

fn main() -> u8 {
  cores.use_huge_pages()
  options = cli.read<Options>("doubling") catch e { return cli.report(e) }
  guarded = guarded_files(options.command)

  // This can't wait for a failure, since once pack has saved, the old file no longer has that name.
  would_any_message_spoil = receive_messages(guarded.from_any_message)
  run(options.command) catch failure {
    would_spoil = would_any_message_spoil
      or (failure is :cannot_transpose(_) and receive_messages(guarded.from_cannot_transpose))

    if not would_spoil and failure.message() is some(message) {
      return io.report(failure.exit_code(), "doubling: {system.unquoted_line(message)}")
    }

    return failure.exit_code()
  }

  0
}
