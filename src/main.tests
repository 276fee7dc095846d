// These tests run the real main on a simulated machine. Here are those of the command line and the
// input. Each other subject has a file in tests/, and what they share is in tests/helpers/.
import server/scenarios { read_file, write_file }
import ./tests/helpers/commands { expect_output, expect_refusal, run_without_change, succeed }
import ./tests/helpers/shops { curve, triangle }

// Runs a test's commands on a machine with an empty template file named shop.
pub fn with_shop(scene: fn()) {
  scenarios.run(main, autostart: false, () => {
    succeed("create shop")
    scene()
  })
}

test "a mistake is refused, and changes nothing" with scenarios {
  with_shop(() => {
    succeed("save shop gable", triangle)
    expect_refusal("save shop gable", 1, "there's already an outline named gable", curve(3))
    expect_refusal("save shop arch", 1, "the outline has no points")
    expect_refusal("fetch shop arch", 1, "there's no outline named arch")
    expect_refusal("replace shop arch", 1, "there's no outline named arch", triangle)
    expect_refusal("delete shop arch", 1, "there's no outline named arch")
    expect_refusal(
      "replace shop gable",
      1,
      "line 2: expected two numbers, below 9 trillion and with at most 6 decimal places",
      "0 0\n1\n",
    )
    expect_refusal("create shop", 4, "\"shop\": it already exists")
    expect_refusal("save shpo arch", 4, "\"shpo\": no such file or folder", triangle)
    expect_refusal("save shop ''", 2, input: triangle)
    expect_refusal("save shop 'a\nb'", 2, input: triangle)
    expect_output("list shop", "gable\n")
    expect_output("fetch shop gable", triangle)
  })
}

const cut_off_message = "the input may have been cut off: it needs a final newline"

test "half a number neither replaces an outline nor makes a new one" with scenarios {
  with_shop(() => {
    succeed("save shop gable", "0 0\r\n600 0\r\n300 450.250\r\n\r\n")
    expect_refusal("replace shop gable", 1, cut_off_message, "0 0\n620 0\n310 10")
    expect_output("fetch shop gable", "0 0\n600 0\n300 450.25\n")
    expect_refusal("save shop arch", 1, cut_off_message, "0 0\n500 0\n25")
    expect_output("list shop", "gable\n")

    succeed("replace shop gable", "0 0\n620 0\n310 1000.5\n")
    expect_output("fetch shop gable", "0 0\n620 0\n310 1000.5\n")
  })
}

test "a file of another kind is left alone" with scenarios {
  with_shop(() => {
    text = curve(each(0, 2000))
    write_file("notes", text)
    message = "this isn't a template file, or its header is beyond repair"
    expect_refusal("save notes gable", 3, message, triangle)
    expect read_file("notes") == text
  })
}

test "an option that's given twice is refused by name, and changes nothing" with scenarios {
  (command, option) = each(
    ("forget shop arch --version 1 --version 2", "--version"),
    ("forget shop --version=1 arch --version=1", "--version"),
    ("restore shop arch --version 1 --version 1", "--version"),
    ("fetch shop arch --version 1 --version 2", "--version"),
    ("list shop --deleted --deleted", "--deleted"),
  )
  with_shop(() => {
    succeed("keep shop 5")
    succeed("save shop arch", "0 0\n600 450\n")
    succeed("replace shop arch", "0 0\n610 455.5\n")
    succeed("replace shop arch", "0 0\n620 0\n310 460\n")

    result = run_without_change(command)
    expect result.exit_code == 2 and result.stdout == ""
    expect result.stderr.contains("{option} was given twice")
    expect_output(
      "history shop arch",
      "3 current points=3 width=620 height=460\n2 earlier points=2 width=610 height=455.5\n"
        + "1 earlier points=2 width=600 height=450\n",
    )
  })
}

test "an operand that's spelled like an option doesn't repeat it" with scenarios {
  with_shop(() => {
    succeed("create -- --deleted")
    expect_output("list --deleted -- --deleted", "")
  })
}
