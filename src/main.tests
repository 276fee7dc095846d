// These tests run the real main on a simulated machine.
import server/scenarios {
  CommandResult, check_all_or_nothing, check_concurrent, read_file, run_command, write_file,
}
import ./page
import ./tests/helpers/commands {
  ShopCommand, catalog_copy_message, commands_but_check, each_change, expect_output, expect_refusal,
  out_of_date_message, run_without_change, shop_bytes, succeed, succeed_with_warning,
}
import ./tests/helpers/harm {
  Harm, corrupt_page, cut_shop_to, flip_bit, payload_byte, put_back, start_of_zeros,
  with_damaged_arch,
}
import ./tests/helpers/outline_model { Step, Steps, expect_only_owners_lost, run_steps }
import ./tests/helpers/shops {
  curve, long_name, peak, reads, triangle, version_reads, with_long_catalog, with_one_point,
  with_two_outlines, with_versions,
}
import ./tests/helpers/version_model { Action, Actions, Model }

// Runs a test's commands on a machine with an empty template file named shop.
pub fn with_shop(scene: fn()) {
  scenarios.run(main, autostart: false, () => {
    succeed("create shop")
    scene()
  })
}

test "a mistake is refused, and changes nothing" with scenarios {
  with_shop(() => {
    succeed("save shop gable", triangle)
    expect_refusal("save shop gable", 1, "there's already an outline named gable", curve(3))
    expect_refusal("save shop arch", 1, "the outline has no points")
    expect_refusal("fetch shop arch", 1, "there's no outline named arch")
    expect_refusal("replace shop arch", 1, "there's no outline named arch", triangle)
    expect_refusal("delete shop arch", 1, "there's no outline named arch")
    expect_refusal(
      "replace shop gable",
      1,
      "line 2: expected two numbers, below 9 trillion and with at most 6 decimal places",
      "0 0\n1\n",
    )
    expect_refusal("create shop", 4, "\"shop\": it already exists")
    expect_refusal("save shpo arch", 4, "\"shpo\": no such file or folder", triangle)
    expect_refusal("save shop ''", 2, input: triangle)
    expect_refusal("save shop 'a\nb'", 2, input: triangle)
    expect_output("list shop", "gable\n")
    expect_output("fetch shop gable", triangle)
  })
}

const cut_off_message = "the input may have been cut off: it needs a final newline"

test "half a number neither replaces an outline nor makes a new one" with scenarios {
  with_shop(() => {
    succeed("save shop gable", "0 0\r\n600 0\r\n300 450.250\r\n\r\n")
    expect_refusal("replace shop gable", 1, cut_off_message, "0 0\n620 0\n310 10")
    expect_output("fetch shop gable", "0 0\n600 0\n300 450.25\n")
    expect_refusal("save shop arch", 1, cut_off_message, "0 0\n500 0\n25")
    expect_output("list shop", "gable\n")

    succeed("replace shop gable", "0 0\n620 0\n310 1000.5\n")
    expect_output("fetch shop gable", "0 0\n620 0\n310 1000.5\n")
  })
}

test "a file of another kind is left alone" with scenarios {
  with_shop(() => {
    text = curve(each(0, 2000))
    write_file("notes", text)
    message = "this isn't a template file, or its header is beyond repair"
    expect_refusal("save notes gable", 3, message, triangle)
    expect read_file("notes") == text
  })
}

test "check reports every problem, and a change repairs the header" with scenarios {
  with_two_outlines(() => {
    corrupt_page(each(0, 1))
    corrupt_page(4)
    corrupt_page(7)
    expect run_command("check shop").stderr.lines() == [
      "panes: one copy of the header is corrupt, which the next change will repair",
      "panes: version 1 of the outline arch is damaged: page 4 is corrupt",
      "panes: version 2 of the outline gable is damaged: page 7 is corrupt",
    ]

    succeed_with_warning("delete shop arch")
    expect_refusal("check shop", 3, "version 2 of the outline gable is damaged: page 7 is corrupt")
  })
}

test "after any flipped bit or cut, fetch prints all of a shape or nothing" (
  position: u16,
  is_cut: Bool,
) with scenarios {
  with_two_outlines(() => {
    at = Int(position) % shop_bytes().size
    is_lost = if is_cut { at < start_of_zeros(8) } else { at / page.size is 2..=4 }
    if is_cut { cut_shop_to(at) } else { flip_bit(at) }

    fetched = run_command("fetch shop arch")
    if is_lost {
      expect fetched.exit_code == 3 and fetched.stdout == ""
    } else {
      expect fetched == CommandResult { stdout: curve(1200) }
    }

    is_harmless = not is_cut and at / page.size is 5 | 6
    expect run_command("check shop").exit_code == if is_harmless { 0 } else { 3 }
  })
}

// The file has two free pages, so a long outline both reuses pages and makes the file grow.
test "whatever fails during a change, the state is the old one or the new one" with scenarios {
  set_time_limit(120s)
  command = each("replace shop arch", "save shop oval", "delete shop arch")
  with_two_outlines(() => check_all_or_nothing(command, input: curve(1200, 1), reads: reads))
}

test "whatever fails, a new file is whole or missing" with scenarios {
  with_shop(() => check_all_or_nothing("create other", reads: ["check other"]))
}

test "two commands at once act as if one ran after the other" with scenarios {
  commands = [ShopCommand.save, :replace, :delete, :fetch, :check]
  (first, second) = (each(commands), each(commands))
  with_two_outlines(
    () => check_concurrent(
      first.arguments,
      second.arguments,
      reads: reads,
      first_input: curve(700, 1),
      second_input: curve(700, 2),
    )
  )
}

test "whatever fails as a long catalog grows or shrinks, the state is old or new" with scenarios {
  set_time_limit(120s)
  page_long_name = "n".repeat(page.size)
  command = each(
    "replace shop arch",
    "save shop {page_long_name}",
    "delete shop {long_name(0)}",
    "rename shop arch {page_long_name}",
  )
  fetches = [page_long_name, long_name(0), long_name(4)].map(name => "fetch shop {name}")
  with_long_catalog(() => check_all_or_nothing(command, input: triangle, reads: reads + fetches))
}

test "whatever fails during a change to a damaged file, the state is old or new" with scenarios {
  set_time_limit(120s)
  command =
    each("replace shop arch", "replace shop gable", "delete shop arch", "rename shop arch oval")
  (number, harm) = each(
    (8, Harm.points_to(3)),
    (8, Harm.points_to(13)),
    (9, Harm.flipped(payload_byte)),
    (9, Harm.cut(0)),
    (9, Harm.cut(100)),
  )
  with_damaged_arch(
    number,
    harm,
    () => check_all_or_nothing(command, input: curve(700, 1), reads: reads),
  )
}

test "after any changes, damage to one page costs only the outline that's on it" (
  steps: Steps,
  harm: Harm,
) with scenarios {
  set_time_limit(120s)
  with_shop(() => expect_only_owners_lost(run_steps([Step.save(:arch, 1)] + steps), harm))
}

test "whatever fails during a change to the versions, the state is old or new" with scenarios {
  set_time_limit(120s)
  command = each_change()
  with_versions(() => check_all_or_nothing(command, input: curve(700), reads: version_reads))
}

test "a change to the versions and another command act as if one ran after the other"
    with scenarios {
  set_time_limit(120s)
  change = each_change()
  paused =
    each("restore shop arch --version 1", "forget shop arch", "keep shop 1", "history shop arch")
  with_versions(() => check_concurrent(paused, change, reads: version_reads, second_input: peak))
}

test "each change to the versions repairs the header and the catalog" with scenarios {
  with_versions(() => {
    corrupt_page(each(0, 1))
    corrupt_page(each(7, 9))
    expect run_command("check shop").stderr.lines() == [
      "panes: one copy of the header is corrupt, which the next change will repair",
      "panes: {catalog_copy_message}",
    ]

    succeed(each_change(), peak)
    expect run_command("check shop").exit_code == 0
  })
}

test "a header page that's one or two changes old undoes nothing" with scenarios {
  with_one_point(() => {
    earlier = shop_bytes()
    succeed("replace shop arch", "2 2\n")
    if each(false, true) { succeed("save shop gable", peak) }
    put_back(each(0, 1), earlier)
    expect_output("fetch shop arch", "2 2\n")
    expect_refusal("check shop", 3, out_of_date_message)

    succeed("replace shop arch", "3 3\n")
    expect_output("fetch shop arch --version 2", "2 2\n")
    expect run_command("check shop").exit_code == 0
  })
}

test "after any changes, a header page of any age costs nothing" (actions: Actions, age: u8)
    with scenarios {
  set_time_limit(120s)
  with_shop(() => {
    var model = Model {}, earlier = List<List<u8>>()
    for action in [Action.keep(2), Action.store(:arch)] + actions {
      previous = shop_bytes()
      model.act(action)
      if shop_bytes()[..2 * page.size] != previous[..2 * page.size] { earlier.push(previous) }
    }

    put_back(each(0, 1), earlier[earlier.size - 1 - Int(age) % earlier.size])
    model.expect_same_as_file(bad_header_pages: 1)
    model.act(:store(:arch))
    model.expect_same_as_file()
  })
}

test "whatever fails during the repair of an out-of-date page, the state is old or new"
    with scenarios {
  set_time_limit(120s)
  with_one_point(() => {
    earlier = shop_bytes()
    succeed("replace shop arch", "2 2\n")
    succeed("save shop gable", peak)
    put_back(each(0, 1), earlier)
    check_all_or_nothing("replace shop arch", input: triangle, reads: version_reads)
  })
}

// Runs a command that can't read these pages of the header, which are the first two that it reads.
fn run_unreadable(pages: [Int], arguments: Str, input: Str = "") -> CommandResult {
  if pages.is_empty() { return run_command(arguments, input: input) }
  faults = pages.map(number => "error(Disk.read_at, {number + 1}, failed(other))").join(", ")
  simulate(replay: faults, () => run_command(arguments, input: input))
}

test "one header page that can't be read locks nothing away" with scenarios {
  with_one_point(() => {
    stderr = "panes: one copy of the header is unreadable, which the next change will repair\n"
    (command, expected) = each(
      ("fetch shop arch", CommandResult { stdout: "1 1\n" }),
      ("check shop", CommandResult { exit_code: 3, stderr }),
    )
    expect run_unreadable([each(0, 1)], command) == expected
  })
}

type PageState = sound | corrupt | unreadable

// Leaves junk in each page of the header that isn't sound, and returns those that can't be read.
fn spoil_header(states: [PageState]) -> List<Int> {
  for number, state in states {
    if state != :sound { corrupt_page(number) }
  }

  [0, 1].filter(number => states[number] == :unreadable)
}

test "every command works with one good header page, and leaves a file with none alone"
    with scenarios {
  set_time_limit(120s)
  states = [each(PageState.all), each(PageState.all)]
  command = each(commands_but_check())
  with_versions(() => {
    sound = shop_bytes()
    expected = run_command(command, input: peak)
    is_change = shop_bytes() != sound
    expected_state = version_reads.map(read => run_command(read))

    write_file("shop", sound)
    unreadable = spoil_header(states)
    damaged = shop_bytes()
    result = run_unreadable(unreadable, command, peak)
    if states.has(:sound) {
      expect result == expected and version_reads.map(read => run_command(read)) == expected_state
      expect if is_change {
        run_command("check shop").exit_code == 0
      } else {
        shop_bytes() == damaged
      }
    } else {
      expect result.exit_code == if unreadable.is_empty() { 3 } else { 4 }
      expect result.stdout == "" and shop_bytes() == damaged
    }
  })
}

test "an unreadable page of the catalog or of a version still stops a change" with scenarios {
  with_one_point(() => {
    saved = shop_bytes()

    // The header is followed by the two copies of the catalog, and then by arch.
    fault = "error(Disk.read_at, {each(3, 4, 5)}, failed(other))"
    expect simulate(replay: fault, () => run_command("delete shop arch")).exit_code == 4
    expect shop_bytes() == saved
  })
}

test "an option that's given twice is refused by name, and changes nothing" with scenarios {
  (command, option) = each(
    ("forget shop arch --version 1 --version 2", "--version"),
    ("forget shop --version=1 arch --version=1", "--version"),
    ("restore shop arch --version 1 --version 1", "--version"),
    ("fetch shop arch --version 1 --version 2", "--version"),
    ("list shop --deleted --deleted", "--deleted"),
  )
  with_shop(() => {
    succeed("keep shop 5")
    succeed("save shop arch", "0 0\n600 450\n")
    succeed("replace shop arch", "0 0\n610 455.5\n")
    succeed("replace shop arch", "0 0\n620 0\n310 460\n")

    result = run_without_change(command)
    expect result.exit_code == 2 and result.stdout == ""
    expect result.stderr.contains("{option} was given twice")
    expect_output(
      "history shop arch",
      "3 current points=3 width=620 height=460\n2 earlier points=2 width=610 height=455.5\n"
        + "1 earlier points=2 width=600 height=450\n",
    )
  })
}

test "an operand that's spelled like an option doesn't repeat it" with scenarios {
  with_shop(() => {
    succeed("create -- --deleted")
    expect_output("list --deleted -- --deleted", "")
  })
}
