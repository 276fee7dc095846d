// The `panes` command, which drives the storage engine in store.stet.
import big
import cli
import io
import ./catalog { Limit, Name, VersionNumber }
import ./errors { Damaged, Refusal }
import ./outline
import ./store

const exit_refused: u8 = 1
const exit_damaged: u8 = 3
const exit_io_error: u8 = 4

// Keeps cutting templates for glass panes. An outline has one point on each line, as "X Y".
type Command =
  | create(file: cli.File)  // make a file with no outlines
  | save(file: cli.File, name: Name)  // store a new outline, read from standard input
  | replace(file: cli.File, name: Name)  // replace an outline, from standard input
  | delete(file: cli.File, name: Name)  // delete an outline
  | rename(file: cli.File, old: Name, new: Name)  // give an outline and its versions a new name
  | fetch(file: cli.File, name: Name, Fetch)  // print an outline
  | list(file: cli.File, Listing)  // print the outlines' names
  | history(file: cli.File, name: Name)  // describe an outline's versions
  | restore(file: cli.File, name: Name, Restore)  // store a version's points as a new version
  | forget(file: cli.File, name: Name, Forget)  // drop an outline's earlier versions
  | keep(file: cli.File, n: Limit?)  // set or print how many earlier versions each name keeps
  | check(file: cli.File)  // look for damage

data Fetch {
  version: Positive?,  // print this version, and not the current one
}

data Restore {
  version: Positive,  // the version to bring back
}

data Forget {
  version: Positive?,  // drop just this one
}

data Listing {
  deleted: Bool,  // print only the deleted names that still have versions
}

// A number of any size is a valid argument, even if it's too large for a version to have.
type Positive = big.Integer where it.sign() > 0, "has to be a positive whole number"

// `check` or `history` found damage, and has already said what it is.
type DamageReported {}

Command is cli.Cli
Fetch is cli.Cli { version as "--version V" }
Restore is cli.Cli { version as "--version V" }
Forget is cli.Cli { version as "--version V" }

// Once a file has been created, every command changes it through `commit`, and so keeps its claims.
claim never uses files except [
  files.read,
  store.create,
  store.Store.commit,
  io.open_to_write,
  io.sync_parent,
  io.File.lock,
]

// A file is locked before it's read, and a change has that lock to itself.
claim before store.load(_) { io.File.lock returned _ }

claim before store.Store.commit(_, _, _) {
  every io.File.lock(shared: is_shared) returned _ { not is_shared }
}

claim never uses io.File.unlock

// A command makes one change, with a true survey, and takes over no name that has a sound version.
claim before store.Store.commit(opened, change, survey) {
  store.Store.commit never called and opened.is_ready_for(change, survey)
}

// No command stores a shape unless its input ended with a whole line, or the name had it already.
claim before store.Store.commit(_, change, _) {
  if change is :put(name, shape) {
    (any io.read_stdin(_) returned input { input.ends_with("\n") })
      or any store.Store.fetch(_, asked, _) returned stored { asked == name and shape == stored }
  }
}

// Input is read before the file is locked, and output is printed after it's unlocked, so that a
// slow pipe holds up nobody else.
fn run(command: Command) {
  // Points are printed only once the whole of the named shape has been fetched.
  claim before print_points(points) {
    command is :fetch(_, name, _) and any store.Store.fetch(_, asked, _) returned shape {
      asked == name and points == shape.points
    }
  }

  number = version_number(command)
  match command {
    :create(file) => store.create(file.path())
    :save(file, name) => warn_of_damage(store.save(file.path(), name, read_outline()))
    :replace(file, name) => warn_of_damage(store.replace(file.path(), name, read_outline()))
    :delete(file, name) => warn_of_damage(store.delete(file.path(), name))
    :rename(file, from, to) => warn_of_damage(store.rename(file.path(), from, to))
    :fetch(file, name, _) => {
      shape = store.open(file.path()).fetch(name, number)
      print_points(shape.points)
    }
    :list(file, options) => {
      names = store.open(file.path()).names(options.deleted)
      io.with_stdout(add => for name in names { add("{name}\n") })
    }
    :history(file, name) => {
      entries = store.open(file.path()).history(name)
      print_history(entries)
    }
    :restore(file, name, _) => {
      source = number else panic("restore can't be given without --version")
      warn_of_damage(store.restore(file.path(), name, source))
    }
    :forget(file, name, _) => warn_of_damage(store.forget(file.path(), name, number))
    :keep(file, some(limit)) => warn_of_damage(store.keep(file.path(), limit))
    :keep(file, none) => {
      limit = store.open(file.path()).limit()
      io.write_stdout("{limit}\n")
    }
    :check(file) => {
      report = store.open(file.path()).check()
      print_report(report)
    }
  }
}

// Returns the number after `--version`, or none if the command doesn't have one.
fn version_number(command: Command) -> VersionNumber? {
  (name, given) = match command {
    :fetch(_, name, options) => (name, try options.version)
    :restore(_, name, options) => (name, options.version)
    :forget(_, name, options) => (name, try options.version)
    else => return none
  }

  given.to_int() else fail Refusal.missing_version(name)
}

fn read_outline() -> outline.Outline { outline.parse(io.read_stdin()) }

fn warn_of_damage(outcome: store.Outcome) {
  if outcome.has_damage_left {
    print_problem("an outline is damaged, so space isn't being reused: run check")
  }
}

fn print_points(points: [outline.Point]) {
  claim if succeeds { io.printed() == points.flat_map(point => point.line().bytes) }

  io.with_stdout(add => for point in points { add(point.line()) })
}

fn print_history(entries: [store.HistoryEntry]) {
  for entry in entries {
    role = if entry.is_current { "current" } else { "earlier" }
    match entry.state {
      :sound(summary) => io.write_stdout("{entry.number} {role} {summary.text()}\n")
      :damaged(problem) => {
        io.write_stdout("{entry.number} {role} damaged\n")
        print_problem("{problem}")
      }
    }
  }

  if entries.any(entry => entry.state is :damaged(_)) { fail DamageReported {} }
}

fn print_report(report: store.Report) {
  match report {
    :sound(usage) => {
      outlines = usage.outlines.with_noun("outline", "outlines")
      pages =
        "{usage.pages_in_use.with_commas()} pages in use, {usage.free_pages.with_commas()} free"
      io.write_stdout("ok: {outlines}, {pages}\n")
    }
    :damaged(problems) => {
      for problem in problems { print_problem("{problem}") }
      fail DamageReported {}
    }
  }
}

fn print_problem(problem: LogLine) { io.print_error("{with_prefix(problem)}") }

fn with_prefix(message: LogLine) -> LogLine { "panes: {message}" }

fn read_command() -> Command {
  command = cli.read<Command>("panes", reject_repeats: true)

  // `reject_repeats` covers only options that take a value, so a repeated flag is looked for here.
  // Whatever follows `--` is an operand.
  words = Env.args()
  options = words[..words.find_where(word => word == "--") else words.size]
  if options.count(word => word == "--deleted") > 1 {
    fail cli.invalid("panes", "--deleted was given twice")
  }

  command
}

fn main() -> u8 {
  command = read_command() catch e { return cli.report(e) }
  run(command) catch e {
    return match e {
      outline.ParseError(problem) => io.report(exit_refused, with_prefix("{problem}"))
      Refusal(refusal) => io.report(exit_refused, with_prefix("{refusal}"))
      Damaged(damaged) => io.report(exit_damaged, with_prefix("{damaged}"))
      DamageReported(_) => exit_damaged
      io.Error(problem) => io.report(exit_io_error, with_prefix("{problem}"))
    }
  }

  0
}
