// Runs commands on the file named shop, and says what they should answer.
import server/scenarios { CommandResult, read_file_bytes, run_command }
import /src/page
import ./shops { triangle }

pub fn shop_bytes() -> List<u8> { read_file_bytes("shop") else panic("the file exists") }

pub fn pages_in_shop() -> Int { shop_bytes().size / page.size }

pub fn succeed(arguments: Str, input: Str = "") {
  expect run_command(arguments, input: input) == CommandResult {}
}

pub const damage_warning = "panes: an outline is damaged, so space isn't being reused: run check\n"

pub fn succeed_with_warning(arguments: Str, input: Str = "") {
  expect run_command(arguments, input: input) == CommandResult { stderr: damage_warning }
}

// Runs a command that has to leave the file just as it is.
pub fn run_without_change(arguments: Str, input: Str = "") -> CommandResult {
  saved = shop_bytes()
  result = run_command(arguments, input: input)
  expect shop_bytes() == saved
  result
}

pub fn expect_output(arguments: Str, stdout: Str) {
  expect run_without_change(arguments) == CommandResult { stdout }
}

// The command has to fail, print no answer and change nothing. With no message, any will do.
pub fn expect_refusal(arguments: Str, exit_code: Int, message: Str? = none, input: Str = "") {
  result = run_without_change(arguments, input)
  expect result.exit_code == exit_code and result.stdout == ""
  if message is some(text) { expect result.stderr == "panes: {text}\n" }
}

// Every command on an existing file. Each one succeeds on the file that `with_versions` makes.
pub table ShopCommand | arguments: Str                  | is_change: Bool {
  save                | "save shop oval"                | true
  replace             | "replace shop arch"             | true
  delete              | "delete shop arch"              | true
  rename              | "rename shop arch porch"        | true
  restore             | "restore shop arch --version 1" | true
  forget              | "forget shop arch --version 1"  | true
  set_limit           | "keep shop 0"                   | true
  print_limit         | "keep shop"                     | false
  fetch               | "fetch shop arch"               | false
  list                | "list shop"                     | false
  history             | "history shop arch"             | false
  check               | "check shop"                    | false
}

pub fn each_change() -> Text {
  each(ShopCommand.all.filter(command => command.is_change)).arguments
}

// These answer the same in spite of damage that can be got around, which only `check` reports.
pub fn commands_but_check() -> List<Text> {
  ShopCommand.all.filter(command => command != :check).map(command => "{command.arguments}")
}

pub fn expect_every_command_refused(damage: Str) {
  for command in ShopCommand.all { expect_refusal(command.arguments, 3, damage, triangle) }
}

pub fn no_version(name: Str) -> Text { "there's no such version of an outline named {name}" }

pub fn still_has_versions(name: Str) -> Text {
  "the deleted outline {name} still has versions: forget them, or choose another name"
}

pub fn corrupt_message(name: Str, number: Int, page_number: Int) -> Text {
  "version {number} of the outline {name} is damaged: page {page_number} is corrupt"
}

pub const catalog_copy_message =
  "one copy of the catalog is damaged, but the next change will repair the catalog"

pub const out_of_date_message =
  "one copy of the header is out of date, which the next change will repair"
