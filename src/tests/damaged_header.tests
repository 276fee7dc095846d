// A page of the header that's out of date, corrupt or unreadable.
import server/scenarios { CommandResult, check_all_or_nothing, run_command, write_file }
import /src/main { with_shop }
import /src/page
import ./helpers/commands {
  commands_but_check, expect_output, expect_refusal, out_of_date_message, shop_bytes, succeed,
}
import ./helpers/harm { corrupt_page, put_back }
import ./helpers/shops { peak, reads, triangle, version_reads, with_one_point, with_versions }
import ./helpers/version_model { Action, Actions, Model }

test "a header page that's one or two changes old undoes nothing" with scenarios {
  with_one_point(() => {
    earlier = shop_bytes()
    succeed("replace shop arch", "2 2\n")
    if each(false, true) { succeed("save shop gable", peak) }
    put_back(each(0, 1), earlier)
    expect_output("fetch shop arch", "2 2\n")
    expect_refusal("check shop", 3, out_of_date_message)

    succeed("replace shop arch", "3 3\n")
    expect_output("fetch shop arch --version 2", "2 2\n")
    expect run_command("check shop").exit_code == 0
  })
}

test "after any changes, a header page of any age costs nothing" (actions: Actions, age: u8)
    with scenarios {
  set_time_limit(120s)
  with_shop(() => {
    var model = Model {}, earlier = List<List<u8>>()
    for action in [Action.keep(2), Action.store(:arch)] + actions {
      previous = shop_bytes()
      model.act(action)
      if shop_bytes()[..2 * page.size] != previous[..2 * page.size] { earlier.push(previous) }
    }

    put_back(each(0, 1), earlier[earlier.size - 1 - Int(age) % earlier.size])
    model.expect_same_as_file(bad_header_pages: 1)
    model.act(:store(:arch))
    model.expect_same_as_file()
  })
}

test "whatever fails during the repair of an out-of-date page, the state is old or new"
    with scenarios {
  set_time_limit(120s)
  with_one_point(() => {
    earlier = shop_bytes()
    succeed("replace shop arch", "2 2\n")
    succeed("save shop gable", peak)
    put_back(each(0, 1), earlier)
    check_all_or_nothing("replace shop arch", input: triangle, reads: version_reads)
  })
}

// Runs a command that can't read these pages of the header, which are the first two that it reads.
fn run_unreadable(pages: [Int], arguments: Str, input: Str = "") -> CommandResult {
  if pages.is_empty() { return run_command(arguments, input: input) }
  faults = pages.map(number => "error(Disk.read_at, {number + 1}, failed(other))").join(", ")
  simulate(replay: faults, () => run_command(arguments, input: input))
}

test "one header page that can't be read locks nothing away" with scenarios {
  with_one_point(() => {
    stderr = "panes: one copy of the header is unreadable, which the next change will repair\n"
    (command, expected) = each(
      ("fetch shop arch", CommandResult { stdout: "1 1\n" }),
      ("check shop", CommandResult { exit_code: 3, stderr }),
    )
    expect run_unreadable([each(0, 1)], command) == expected
  })
}

type PageState = sound | corrupt | unreadable

// Leaves junk in each page of the header that isn't sound, and returns those that can't be read.
fn spoil_header(states: [PageState]) -> List<Int> {
  for number, state in states {
    if state != :sound { corrupt_page(number) }
  }

  [0, 1].filter(number => states[number] == :unreadable)
}

test "every command works with one good header page, and leaves a file with none alone"
    with scenarios {
  set_time_limit(120s)
  states = [each(PageState.all), each(PageState.all)]
  command = each(commands_but_check())
  with_versions(() => {
    sound = shop_bytes()
    expected = run_command(command, input: peak)
    is_change = shop_bytes() != sound
    expected_state = version_reads.map(read => run_command(read))

    write_file("shop", sound)
    unreadable = spoil_header(states)
    damaged = shop_bytes()
    result = run_unreadable(unreadable, command, peak)
    if states.has(:sound) {
      expect result == expected and version_reads.map(read => run_command(read)) == expected_state
      expect if is_change {
        run_command("check shop").exit_code == 0
      } else {
        shop_bytes() == damaged
      }
    } else {
      expect result.exit_code == if unreadable.is_empty() { 3 } else { 4 }
      expect result.stdout == "" and shop_bytes() == damaged
    }
  })
}
