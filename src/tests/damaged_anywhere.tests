// Damage that can fall on any kind of page, or on several at once.
import server/scenarios { CommandResult, run_command }
import /src/main { with_shop }
import /src/page
import ./helpers/commands {
  catalog_copy_message, each_change, expect_refusal, shop_bytes, succeed, succeed_with_warning,
}
import ./helpers/harm { Harm, corrupt_page, cut_shop_to, flip_bit, start_of_zeros }
import ./helpers/outline_model { Step, Steps, expect_only_owners_lost, run_steps }
import ./helpers/shops { curve, peak, with_one_point, with_two_outlines, with_versions }

test "after any changes, damage to one page costs only the outline that's on it" (
  steps: Steps,
  harm: Harm,
) with scenarios {
  set_time_limit(120s)
  with_shop(() => expect_only_owners_lost(run_steps([Step.save(:arch, 1)] + steps), harm))
}

test "after any flipped bit or cut, fetch prints all of a shape or nothing" (
  position: u16,
  is_cut: Bool,
) with scenarios {
  with_two_outlines(() => {
    at = Int(position) % shop_bytes().size
    is_lost = if is_cut { at < start_of_zeros(8) } else { at / page.size is 2..=4 }
    if is_cut { cut_shop_to(at) } else { flip_bit(at) }

    fetched = run_command("fetch shop arch")
    if is_lost {
      expect fetched.exit_code == 3 and fetched.stdout == ""
    } else {
      expect fetched == CommandResult { stdout: curve(1200) }
    }

    is_harmless = not is_cut and at / page.size is 5 | 6
    expect run_command("check shop").exit_code == if is_harmless { 0 } else { 3 }
  })
}

test "check reports every problem, and a change repairs the header" with scenarios {
  with_two_outlines(() => {
    corrupt_page(each(0, 1))
    corrupt_page(4)
    corrupt_page(7)
    expect run_command("check shop").stderr.lines() == [
      "panes: one copy of the header is corrupt, which the next change will repair",
      "panes: version 1 of the outline arch is damaged: page 4 is corrupt",
      "panes: version 2 of the outline gable is damaged: page 7 is corrupt",
    ]

    succeed_with_warning("delete shop arch")
    expect_refusal("check shop", 3, "version 2 of the outline gable is damaged: page 7 is corrupt")
  })
}

test "each change to the versions repairs the header and the catalog" with scenarios {
  with_versions(() => {
    corrupt_page(each(0, 1))
    corrupt_page(each(7, 9))
    expect run_command("check shop").stderr.lines() == [
      "panes: one copy of the header is corrupt, which the next change will repair",
      "panes: {catalog_copy_message}",
    ]

    succeed(each_change(), peak)
    expect run_command("check shop").exit_code == 0
  })
}

test "an unreadable page of the catalog or of a version still stops a change" with scenarios {
  with_one_point(() => {
    saved = shop_bytes()

    // The header is followed by the two copies of the catalog, and then by arch.
    fault = "error(Disk.read_at, {each(3, 4, 5)}, failed(other))"
    expect simulate(replay: fault, () => run_command("delete shop arch")).exit_code == 4
    expect shop_bytes() == saved
  })
}
