// A plain model of the rules for versions, which shares no code with the program's.
import server/scenarios { CommandResult, run_command }
import ./commands { damage_warning, expect_output, expect_refusal }
import ./harm { damage_version }
import ./outline_model { Pane }
import ./shops { curve }

// It lists every name's versions together, newest first.
pub data Model { versions: List<ModelVersion> = [], limit: Int = 0, count: Int = 0 }

pub data ModelVersion {
  name: Text,
  number: Int,
  text: Text,
  is_current: Bool = true,
  is_damaged: Bool = false,
}

pub type SmallLimit = Int where 0 <= it <= 3

// A `choice` picks one of the versions that are stored at the time.
pub type Action =
  | store(Pane)
  | delete(Pane)
  | rename(Pane, Pane)
  | restore(choice: u8)
  | forget(choice: u8)
  | forget_all(Pane)
  | keep(SmallLimit)
  | damage(choice: u8)

pub type Actions = List<Action> where it.size <= 20

fn Model.has(self, name: Str, is_current: Bool) -> Bool {
  @versions.any(version => version.name == name and version.is_current == is_current)
}

fn Model.pick(self, choice: u8) -> ModelVersion? {
  if @versions.is_empty() { none } else { @versions[Int(choice) % @versions.size] }
}

fn Model.drop_beyond_limit(edit self) {
  earlier = @versions.filter(version => not version.is_current)
  limit = @limit
  @versions.retain(
    version => version.is_current
      or earlier.count(other => other.name == version.name and other.number > version.number)
        < limit
  )
}

fn Model.delete(edit self, name: Str) {
  @versions.retain(
    version => not (version.name == name and version.is_current and version.is_damaged)
  )
  for edit version in @versions {
    if version.name == name { version.is_current = false }
  }

  @drop_beyond_limit()
}

fn Model.store(edit self, name: Str, text: Str) {
  @delete(name)
  @count += 1
  @versions.insert(0, ModelVersion { name, number: @count, text })
}

// Runs a change that the model has just made.
fn Model.expect_change(self, arguments: Str, input: Str = "") {
  stderr = if @versions.any(version => version.is_damaged) { damage_warning } else { "" }
  expect run_command(arguments, input: input) == CommandResult { stderr }
}

// Does the same to the model and to the file.
pub fn Model.act(edit self, action: Action) {
  match action {
    :store(pane) => {
      verb = if @has(pane.name, is_current: true) { "replace" } else { "save" }
      text = curve(@count + 1, @count)
      @store(pane.name, text)
      @expect_change("{verb} shop {pane.name}", text)
    }
    :delete(pane) => {
      command = "delete shop {pane.name}"
      if not @has(pane.name, is_current: true) { return expect_refusal(command, 1) }
      @delete(pane.name)
      @expect_change(command)
    }
    :rename(from, to) => {
      command = "rename shop {from.name} {to.name}"
      is_taken = @has(to.name, is_current: true)
        or @versions.any(version => version.name == to.name and not version.is_damaged)
      if is_taken or not @has(from.name, is_current: true) { return expect_refusal(command, 1) }
      @versions.retain(version => version.name != to.name)
      for edit version in @versions {
        if version.name == from.name { version.name = to.name }
      }

      @expect_change(command)
    }
    :restore(choice) => {
      chosen = @pick(choice) else return
      command = "restore shop {chosen.name} --version {chosen.number}"
      if chosen.is_damaged { return expect_refusal(command, 3) }
      @store(chosen.name, chosen.text)
      @expect_change(command)
    }
    :forget(choice) => {
      chosen = @pick(choice) else return
      command = "forget shop {chosen.name} --version {chosen.number}"
      if chosen.is_current { return expect_refusal(command, 1) }
      @versions.retain(version => version != chosen)
      @expect_change(command)
    }
    :forget_all(pane) => {
      command = "forget shop {pane.name}"
      if not @has(pane.name, is_current: false) { return expect_refusal(command, 1) }
      @versions.retain(version => version.is_current or version.name != pane.name)
      @expect_change(command)
    }
    :keep(limit) => {
      @limit = limit
      @drop_beyond_limit()
      @expect_change("keep shop {limit}")
    }
    :damage(choice) => {
      chosen = @pick(choice) else return
      if not chosen.is_damaged { _ = damage_version(chosen.name, chosen.number) }
      for edit version in @versions {
        if version == chosen { version.is_damaged = true }
      }
    }
  }
}

fn ModelVersion.history_line(self) -> Text {
  (role, points) = (if @is_current { "current" } else { "earlier" }, @text.count("\n"))
  if @is_damaged { return "{@number} {role} damaged\n" }
  "{@number} {role} points={points} width={points - 1} height=0\n"
}

pub fn Model.expect_same_as_file(self, bad_header_pages: Int = 0) {
  var listed = "", deleted = ""
  for pane in Pane.all {
    own = @versions.filter(version => version.name == pane.name)
    history = run_command("history shop {pane.name}")
    expect history.stdout == own.map(version => version.history_line()).join("")
    expect history.exit_code
      == if own.is_empty() { 1 } else if own.any(version => version.is_damaged) { 3 } else { 0 }
    if @has(pane.name, is_current: true) {
      listed.add("{pane.name}\n")
    } else if not own.is_empty() {
      deleted.add("{pane.name}\n")
    }
  }

  expect_output("list shop", listed)
  expect_output("list shop --deleted", deleted)
  expect_output("keep shop", "{@limit}\n")
  for version in @versions {
    command = "fetch shop {version.name} --version {version.number}"
    if version.is_damaged {
      expect_refusal(command, 3)
    } else {
      expect_output(command, version.text)
    }
  }

  checked = run_command("check shop")
  expect checked.stderr.count("\n")
    == bad_header_pages + @versions.count(version => version.is_damaged)
  if checked.stderr.is_empty() {
    expect checked.stdout.contains(", {4 + @versions.size} pages in use")
  }
}
