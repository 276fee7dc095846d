// The `panes` command, which drives the storage engine in store.stet.
import cli
import io
import ./outline
import ./store { Name }

const exit_refused: u8 = 1
const exit_damaged: u8 = 3
const exit_io_error: u8 = 4

// Keeps cutting templates for glass panes. An outline has one point on each line, as "X Y".
type Command =
  | create(file: cli.File)               // make a file with no outlines
  | save(file: cli.File, name: Name)     // store a new outline, read from standard input
  | replace(file: cli.File, name: Name)  // replace an outline, from standard input
  | delete(file: cli.File, name: Name)   // delete an outline
  | fetch(file: cli.File, name: Name)    // print an outline
  | list(file: cli.File)                 // print the outlines' names
  | check(file: cli.File)                // look for damage

Command is cli.Cli

// Input is read before the file is locked, and output is printed after it's unlocked, so that a
// slow pipe holds up nobody else.
fn run(command: Command) -> u8 {
  match command {
    :create(file) => store.create(file.path())
    :save(file, name) => store.save(file.path(), name, outline.parse(io.read_stdin()))
    :replace(file, name) => store.replace(file.path(), name, outline.parse(io.read_stdin()))
    :delete(file, name) => store.delete(file.path(), name)
    :fetch(file, name) => {
      shape = store.open(file.path()).fetch(name)
      io.with_stdout(add => for point in shape.points { add(point.line()) })
    }
    :list(file) => {
      names = store.open(file.path()).names()
      io.with_stdout(add => for name in names { add("{name}\n") })
    }
    :check(file) => {
      report = store.open(file.path()).check()
      return print_report(report)
    }
  }

  0
}

fn print_report(report: store.Report) -> u8 {
  match report {
    :sound(usage) => {
      outlines = usage.outlines.with_noun("outline", "outlines")
      pages =
        "{usage.pages_in_use.with_commas()} pages in use, {usage.free_pages.with_commas()} free"
      io.write_stdout("ok: {outlines}, {pages}\n")
      0
    }
    :damaged(problems) => {
      for problem in problems { io.print_error("panes: {problem}") }
      exit_damaged
    }
  }
}

fn main() -> u8 {
  command = cli.read<Command>("panes") catch e { return cli.report(e) }
  run(command) catch e {
    match e {
      outline.ParseError(problem) => io.report(exit_refused, "panes: {problem}")
      store.Refusal(refusal) => io.report(exit_refused, "panes: {refusal}")
      store.Damaged(damaged) => io.report(exit_damaged, "panes: {damaged}")
      io.Error(problem) => io.report(exit_io_error, "panes: {problem}")
    }
  }
}
