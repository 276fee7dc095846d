// These tests run the real main on a simulated machine.
import server/scenarios { CommandResult, read_file, read_file_bytes, run_command, write_file }
import ./page

const triangle = "0 0\n600 0\n300.5 -450.25\n"

// The text of an outline. 400 points take one page, 700 take two, and 1,200 take three.
fn curve(points: Int, seed: Int = 0) -> Text {
  List.filled_by(points, i => "{1000 + i} {1000 + seed}.5\n").join("")
}

fn succeed(arguments: Str, input: Str = "") {
  expect run_command(arguments, input: input) == CommandResult {}
}

fn expect_output(arguments: Str, stdout: Str) {
  expect run_command(arguments) == CommandResult { stdout }
}

fn expect_failure(arguments: Str, exit_code: Int, message: Str, input: Str = "") {
  expect run_command(arguments, input: input)
    == CommandResult { exit_code, stderr: "panes: {message}\n" }
}

fn shop_bytes() -> List<u8> { read_file_bytes("shop") else panic("the file exists") }

fn pages_in_shop() -> Int { shop_bytes().size / page.size }

// Runs a test's commands on a machine with an empty template file named shop.
fn with_shop(scene: fn()) {
  scenarios.run(main, autostart: false, () => {
    succeed("create shop")
    scene()
  })
}

test "short and long outlines come back as they were saved" with scenarios {
  with_shop(() => {
    expect_output("list shop", "")
    succeed("save shop gable", triangle)
    succeed("save shop arch", curve(1200))
    expect_output("fetch shop gable", triangle)
    expect_output("fetch shop arch", curve(1200))
    expect_output("list shop", "arch\ngable\n")
  })
}

test "a mistake is refused, and changes nothing" with scenarios {
  with_shop(() => {
    succeed("save shop gable", triangle)
    expect_failure("save shop gable", 1, "there's already an outline named gable", curve(3))
    expect_failure("save shop arch", 1, "the outline has no points")
    expect_failure("fetch shop arch", 1, "there's no outline named arch")
    expect_failure("replace shop arch", 1, "there's no outline named arch", triangle)
    expect_failure("delete shop arch", 1, "there's no outline named arch")
    expect_failure(
      "replace shop gable",
      1,
      "line 2: expected two numbers, below 9 trillion and with at most 6 decimal places",
      "0 0\n1",
    )
    expect_failure("create shop", 4, "\"shop\": it already exists")
    expect_failure("save shpo arch", 4, "\"shpo\": no such file or folder", triangle)
    expect run_command("save shop ''", input: triangle).exit_code == 2
    expect run_command("save shop 'a\nb'", input: triangle).exit_code == 2
    expect_output("list shop", "gable\n")
    expect_output("fetch shop gable", triangle)
  })
}

test "a file of another kind is left alone" with scenarios {
  with_shop(() => {
    text = curve(each(0, 2000))
    write_file("notes", text)
    message = "this isn't a template file, or its header is beyond repair"
    expect_failure("save notes gable", 3, message, triangle)
    expect read_file("notes") == text
  })
}

test "replacing an outline over and over needs room for just two versions" with scenarios {
  with_shop(() => {
    succeed("save shop arch", curve(1200))
    for seed in 1..=10 {
      succeed("replace shop arch", curve(1200, seed))

      // There are two headers, and each version has three pages and a catalog.
      expect pages_in_shop() == 10
      expect_output("fetch shop arch", curve(1200, seed))
    }
  })
}

test "a deleted outline's pages go to the next ones" with scenarios {
  with_shop(() => {
    succeed("save shop arch", curve(1200))
    succeed("save shop gable", triangle)
    succeed("delete shop arch")
    expect pages_in_shop() == 8

    succeed("save shop oval", curve(1200, 1))
    expect pages_in_shop() == 8
    expect_output("fetch shop oval", curve(1200, 1))
    expect_output("fetch shop gable", triangle)
  })
}

type Pane = arch | gable | oval
type Pages = Int where 1 <= it <= 3
type Step = save(Pane, Pages) | replace(Pane, Pages) | delete(Pane)
type Steps = List<Step> where it.size <= 12

fn curve_of(pages: Pages, seed: Int) -> Text { curve([3, 700, 1200][pages - 1], seed) }

test "any series of changes matches a map from names to outlines" (steps: Steps) with scenarios {
  with_shop(() => {
    var model = Map<Text, Text>()
    for seed, step in steps {
      (verb, name, input) = match step {
        :save(pane, pages) => ("save", pane.name, curve_of(pages, seed))
        :replace(pane, pages) => ("replace", pane.name, curve_of(pages, seed))
        :delete(pane) => ("delete", pane.name, "")
      }

      is_allowed = model.has(name) != (step is :save(_, _))
      result = run_command("{verb} shop {name}", input: input)
      expect result.exit_code == if is_allowed { 0 } else { 1 }
      if not is_allowed { continue }
      if step is :delete(_) { _ = model.swap_remove(name) } else { model[name] = input }
    }

    expect_output("list shop", model.keys().sorted().map(name => "{name}\n").join(""))
    for name, text in model { expect_output("fetch shop {name}", text) }
  })
}
