// Files that were cut short.
import crc
import server/scenarios { CommandResult, check_all_or_nothing, run_command, write_file }
import /src/main { with_shop }
import /src/outline
import /src/page
import ./helpers/commands {
  catalog_copy_message, commands_but_check, damage_warning, expect_output, expect_refusal,
  pages_in_shop, shop_bytes, still_has_versions, succeed, succeed_with_warning,
}
import ./helpers/harm { PageOffset, cut_shop_to, harm_page, start_of_zeros }
import ./helpers/outline_model { Step, Steps, run_steps }
import ./helpers/shops {
  curve, peak, reads, triangle, version_reads, with_arch_after_catalog, with_one_point,
  with_two_outlines, with_two_peaks,
}

test "a file that lost only free pages from its end is reported, and still works" with scenarios {
  with_two_outlines(() => {
    succeed("delete shop gable")
    cut_shop_to(7 * page.size + 100)
    expect_refusal("check shop", 3, "the file has been cut short")
    succeed("save shop oval", triangle)
    expect_output("check shop", "ok: 2 outlines, 8 pages in use, 2 free\n")
  })
}

type BytesLeft = Int where 0 <= it <= 2 * page.size

test "wherever a cut falls, a change keeps all that's left of the outline" (left: BytesLeft)
    with scenarios {
  command = each("save shop oval", "replace shop gable", "delete shop gable")
  with_arch_after_catalog(() => {
    stderr = if 8 * page.size + left < start_of_zeros(9) { damage_warning } else { "" }
    cut_shop_to(8 * page.size + left)
    remains = copy shop_bytes()[8 * page.size..]
    expect run_command(command, input: curve(700, 1)) == CommandResult { stderr }
    expect shop_bytes()[8 * page.size..].starts_with(remains)
  })
}

test "an outline that was cut off doesn't come back as one that's saved later" with scenarios {
  // A chain's size and checksum can't tell these two apart.
  (lost, twin) = ("0 0\n600 880\n701 612\n", "0 0\n868 917\n943 809\n")
  (lost_bytes, twin_bytes) = (outline.parse(lost).encode(), outline.parse(twin).encode())
  expect lost_bytes.size == twin_bytes.size
  expect crc.crc32c(0, lost_bytes) == crc.crc32c(0, twin_bytes)

  with_shop(() => {
    succeed("save shop gable", triangle)
    succeed("save shop arch", lost)
    succeed("delete shop gable")
    cut_shop_to(5 * page.size)

    succeed_with_warning("save shop oval", twin)
    expect_refusal("fetch shop arch", 3, "the outline arch is damaged: page 5 is corrupt")
    expect_output("fetch shop oval", twin)
  })
}

test "check reports a copy of the catalog that was cut off" with scenarios {
  with_two_peaks(() => {
    harm_page(7, :cut(each(0, 10, start_of_zeros(7) % page.size - 1)))
    expect_refusal("check shop", 3, "the file has been cut short\npanes: {catalog_copy_message}")
    succeed("replace shop gable", triangle)
    expect_output("check shop", "ok: 2 outlines, 6 pages in use, 2 free\n")
  })
}

test "a cut inside the header is refused, even if it took only zeros" with scenarios {
  with_shop(() => {
    cut_shop_to(each(page.size - 1, page.size, 2 * page.size - 1))
    for command in ["list shop", "check shop", "keep shop 1"] { expect_refusal(command, 3) }
  })
}

test "an outline that lost only padding to a cut survives a change to another" with scenarios {
  with_arch_after_catalog(() => {
    cut_shop_to(10 * page.size - 1)
    succeed("replace shop gable", curve(3))
    expect_output("fetch shop arch", curve(1500))
  })
}

test "a version that lost only padding to a cut is fetched, and kept" with scenarios {
  with_one_point(() => {
    succeed("keep shop 5")
    cut_shop_to(20_479)
    expect_output("fetch shop arch", "1 1\n")
    expect_refusal("check shop", 3, "the file has been cut short")

    succeed(each("replace shop arch", "delete shop arch"), "2 2\n")
    expect_output("fetch shop arch --version 1", "1 1\n")
    expect run_command("check shop").exit_code == 0
  })
}

test "a rename keeps an outline that lost only padding, as other changes do" with scenarios {
  with_arch_after_catalog(() => {
    cut_shop_to(10 * page.size - 1)
    succeed("rename shop arch porch")
    expect_output("fetch shop porch", curve(1500))
  })
}

test "a deleted name whose version lost only padding can't be taken by a rename" with scenarios {
  with_arch_after_catalog(() => {
    succeed("keep shop 1")
    succeed("delete shop arch")
    cut_shop_to(10 * page.size - 1)
    expect_refusal("rename shop gable arch", 1, still_has_versions("arch"))
  })
}

test "a last copy of the catalog that lost only padding to a cut is used" with scenarios {
  with_one_point(() => {
    cut_shop_to(shop_bytes().size - 4097)
    expect_output("fetch shop arch", "1 1\n")
    expect_refusal("check shop", 3, "the file has been cut short\npanes: {catalog_copy_message}")

    succeed("keep shop 5")
    expect run_command("check shop").exit_code == 0
  })
}

test "a cut that takes only a page's zeros is like one at its end, for every command" (
  steps: Steps,
  choice: u8,
  zeros_left: PageOffset,
) with scenarios {
  set_time_limit(120s)
  with_shop(() => {
    succeed("keep shop 2")
    _ = run_steps([Step.save(:arch, 1), Step.replace(:arch, 2)] + steps)
    number = pages_in_shop() - 1 - Int(choice) % (pages_in_shop() - 2)
    whole = copy shop_bytes()[..(number + 1) * page.size]
    zeros = whole.size - start_of_zeros(number)
    if zeros == 0 { return }

    cut = copy whole[..whole.size - zeros + zeros_left % zeros]
    for command in commands_but_check() {
      write_file("shop", whole)
      expected = run_command(command, input: peak)
      expected_bytes = if shop_bytes() == whole { cut } else { shop_bytes() }

      write_file("shop", cut)
      expect_refusal("check shop", 3)
      expect run_command(command, input: peak) == expected and shop_bytes() == expected_bytes
    }
  })
}

test "whatever fails during a change to a file that lost padding, the state is old or new"
    with scenarios {
  set_time_limit(120s)
  with_one_point(() => {
    // The file then ends in the catalog's spare, in its root, or in arch.
    lost = each(1, 4097, 8193)
    if lost > 2 * page.size { succeed("keep shop 5") }
    cut_shop_to(shop_bytes().size - lost)
    check_all_or_nothing("replace shop arch", input: triangle, reads: version_reads)
  })
}
