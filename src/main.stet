// The digest command: reads its arguments and files, and reports what happened.
import cli
import io
import extra/mbox
import ./mailbox { Mailbox }
import ./scores

// Packs a week's submissions into a newsletter digest that fits a word budget.
type Command =
  | list(mailbox: cli.File)  // print a score sheet with a line for each submission

Command is cli.Cli

// Why a run ended without doing its job.
type Failure = bad_input(Text)

fn read_mailbox(file: cli.File) -> Mailbox {
  box = {
    var reader = io.reader(file.path())
    mailbox.read(() => reader.next())
  } catch e {
    fail Failure.bad_input(match e {
      io.Error(problem) => "{problem}"
      mbox.FormatError(_) | mbox.TooLargeError(_) => "{file.text()} isn't a mailbox in mbox format"
    })
  }

  for warning in box.warnings { tell(warning) }
  box
}

fn tell(message: Str) { io.print_error("digest: {message}") }

fn run(command: Command) {
  match command {
    :list(file) => Console.print(scores.blank_sheet(read_mailbox(file)).trim_end())
  }
}

fn main() -> u8 {
  command = cli.read<Command>("digest") catch e { return cli.report(e) }
  run(command) catch failure {
    :bad_input(message) = failure
    tell(message)
    return 2
  }

  0
}
