// The command line and the files. Everything else takes bytes and returns bytes.
import cli
import io
import system
import ./archive
import ./notation
import ./packer

// Packs a score by finding where one instrument copies another, and gets it back exactly.
data Options { command: Command }

type Command =
  | pack(score: cli.FileOrDash, packed: cli.File)  // pack a score, and list who follows whom
  | unpack(packed: cli.File, Output)               // print the whole score
  | extract(packed: cli.File, part: Text, Output)  // print one part
  | list(packed: cli.File, Listing)                // list who follows whom

data Listing {
  passages: Bool,  // list each passage, with its bars and its interval
}

data Output {
  out: cli.File?,  // write to this file
}

Options is cli.Cli { command as "COMMAND" }
Listing is cli.Cli
Output is cli.Cli { out as "-o --out FILE" }

// The ways that a run can fail. Each one holds the message for the user.
type Failure = bad_input(Text) | bad_argument(Text) | write_failed(Text)

fn read(input: Path?) -> List<u8> fails Failure {
  io.reader_or_stdin(input).read_all() catch e { fail :bad_argument("{e}") }
}

// Saves a file whole or not at all, or prints if there's no `output`.
fn write(bytes: [u8], output: Path?, input: Path?) fails Failure {
  {
    if output is some(to) and input is some(from) and io.is_same_file(from, to) {
      fail Failure.bad_argument("the output would overwrite the input")
    }

    io.save_or_print(output, add => add(bytes))
  } catch io.Error(e) {
    fail :write_failed("{e}")
  }
}

fn pack(score: cli.FileOrDash, packed: cli.File) fails Failure {
  file = packer.pack(read(score.path())) catch notation.Mistake(e) {
    fail :bad_input("{score.text()}: {e}")
  }

  list = packer.list(file, :totals) catch _ { panic("a file that was just packed is unreadable") }
  write(file, packed.path(), input: score.path())
  write(list, output: none, input: none)
}

// Runs a command that makes some text from a packed file.
fn convert(
  packed: cli.File,
  out: cli.File?,
  to_text: fn([u8]) -> List<u8> fails archive.Unreadable | packer.NoSuchPart,
) fails Failure {
  file = read(packed.path())
  text = to_text(file) catch failure {
    match failure {
      archive.Unreadable(e) => fail :bad_input("{packed.text()}: {e}")
      packer.NoSuchPart(e) => fail :bad_argument("{packed.text()}: {e}")
    }
  }

  write(text, out?.path(), input: packed.path())
}

fn run(command: Command) fails Failure {
  match command {
    :pack(score, packed) => pack(score, packed)
    :unpack(packed, output) => convert(packed, output.out, file => packer.unpack(file))
    :extract(packed, part, output) =>
      convert(packed, output.out, file => packer.extract(file, part))
    :list(packed, listing) => {
      convert(
        packed,
        none,
        file => packer.list(file, if listing.passages { :passages } else { :totals }),
      )
    }
  }
}

// Prints the message on standard error, with any control characters escaped, and returns the code.
fn report_error(exit_code: u8, message: Str) -> u8 {
  io.report(exit_code, "doubling: {system.unquoted_line(message)}")
}

fn main() -> u8 {
  options = cli.read<Options>("doubling") catch e { return cli.report(e) }
  run(options.command) catch failure {
    return match failure {
      :bad_input(message) => report_error(1, message)
      :bad_argument(message) => report_error(2, message)
      :write_failed(message) => report_error(3, message)
    }
  }

  0
}
