// Damage to a version's chain: how it's refused, warned of and dropped.
import server/scenarios { CommandResult, run_command }
import /src/main { with_shop }
import /src/page
import ./helpers/commands {
  corrupt_message, damage_warning, expect_output, expect_refusal, pages_in_shop, shop_bytes,
  succeed, succeed_with_warning,
}
import ./helpers/harm {
  Harm, corrupt_page, damage_version, harm_page, payload_byte, with_damaged_arch,
}
import ./helpers/outline_model { Pane, Step, owner_of, run_steps }
import ./helpers/shops {
  curve, expect_arch_versions, peak, triangle, with_two_outlines, with_two_peaks, with_versions,
}

test "a broken chain is refused, and the other outlines can still be fetched" with scenarios {
  (next, reason) = each(
    (2, "its chain loops back to page 2"),
    (3, "its chain loops back to page 3"),
    (10, "its chain points to page 10, outside the file's data pages"),
    (0, "its chain doesn't hold what was saved"),
    (7, "its chain doesn't hold what was saved"),
  )
  with_two_outlines(() => {
    harm_page(3, :points_to(u8(next)))
    expect_refusal("fetch shop arch", 3, "the outline arch is damaged: {reason}")
    expect_refusal("check shop", 3, "version 1 of the outline arch is damaged: {reason}")
    expect_output("fetch shop gable", triangle)
  })
}

test "history marks damaged versions, and still describes the rest" with scenarios {
  with_versions(() => {
    problems = [3, 2].map(number => {
      "panes: {corrupt_message("arch", number, damage_version("arch", number))}\n"
    })

    expect run_command("history shop arch") == CommandResult {
      exit_code: 3,
      stdout: "3 current damaged\n2 earlier damaged\n1 earlier points=3 width=2 height=0\n",
      stderr: problems.join(""),
    }
  })
}

test "no page is reused until the damaged outline is replaced or deleted" with scenarios {
  with_two_outlines(() => {
    harm_page(2, :loops)
    damaged_pages = copy shop_bytes()[2 * page.size..]
    succeed_with_warning("save shop oval", curve(1200, 1))
    succeed(each("replace shop arch", "delete shop arch"), triangle)
    expect shop_bytes()[2 * page.size..].starts_with(damaged_pages)
    expect run_command("check shop").exit_code == 0

    pages = pages_in_shop()
    succeed("replace shop oval", curve(1200, 2))
    expect pages_in_shop() == pages
  })
}

test "a damaged outline stays refused as the file grows, and can be deleted" with scenarios {
  (number, harm, reason) = each(
    (9, Harm.cut(0), "page 9 is corrupt"),
    (9, Harm.cut(100), "page 9 is corrupt"),
    (8, Harm.points_to(13), "page 13 is corrupt"),
  )

  // With a short outline, it's the catalog that would have gone in page 13.
  oval = each(triangle, curve(1200))
  with_damaged_arch(number, harm, () => {
    succeed_with_warning("save shop oval", oval)
    expect_refusal("fetch shop arch", 3, "the outline arch is damaged: {reason}")
    expect_refusal("check shop", 3, "version 3 of the outline arch is damaged: {reason}")
    expect_output("fetch shop oval", oval)

    succeed("delete shop arch")
    pages = pages_in_shop()
    succeed("save shop arch", curve(2000))
    expect pages_in_shop() == pages
    expect run_command("check shop").exit_code == 0
    expect_output("fetch shop arch", curve(2000))
    expect_output("fetch shop gable", triangle)
    expect_output("fetch shop oval", oval)
  })
}

test "a damaged current version is dropped, and pushes out no earlier one" with scenarios {
  with_versions(() => {
    _ = damage_version("arch", 3)
    if each(true, false) {
      succeed("replace shop arch", curve(3, 5))
      expect_arch_versions([1, 2, 5])
    } else {
      succeed("delete shop arch")
      expect_arch_versions([1, 2])
    }

    expect run_command("check shop").exit_code == 0
  })
}

test "a damaged earlier version is reported, and stops reuse until it's dropped" with scenarios {
  with_versions(() => {
    message = corrupt_message("arch", 2, damage_version("arch", 2))
    damaged_pages = copy shop_bytes()[2 * page.size..]
    succeed_with_warning("keep shop 2")
    succeed_with_warning(each("replace shop arch", "delete shop arch"), peak)
    expect_refusal("check shop", 3, message)
    expect_refusal("fetch shop arch --version 2", 3, message)

    succeed("keep shop 1")
    expect shop_bytes()[2 * page.size..].starts_with(damaged_pages)
    pages = pages_in_shop()
    succeed("replace shop gable", curve(1200))
    expect pages_in_shop() == pages and run_command("check shop").exit_code == 0
  })
}

test "each change says so while a damaged outline makes the file grow" with scenarios {
  with_two_peaks(() => {
    corrupt_page(2)
    for _ in 0..100 { succeed_with_warning("replace shop gable", peak) }
    expect_refusal("save shop gable", 1, "there's already an outline named gable", peak)

    succeed("replace shop arch", peak)
    pages = pages_in_shop()
    succeed("replace shop gable", peak)
    expect pages_in_shop() == pages
  })
}

test "a change warns exactly when an outline other than its own is damaged" with scenarios {
  (verb, target) = each(
    ("save", "round"),
    ("replace", "arch"),
    ("replace", "oval"),
    ("delete", "arch"),
    ("delete", "gable"),
  )
  harm = each(Harm.flipped(payload_byte), Harm.loops, Harm.leaves(0))
  with_shop(() => {
    model = run_steps(Pane.all.map(pane => Step.save(pane, 1)))
    var has_other_damage = false
    for number in 0..pages_in_shop() {
      if owner_of(number, model) is some(name) and each(false, true) {
        harm_page(number, harm)
        if name != target { has_other_damage = true }
      }
    }

    // Damage to a copy of the header or of the catalog doesn't stop reuse.
    if each(none, some(0), some(8)) is some(number) { corrupt_page(number) }

    expect run_command("{verb} shop {target}", input: triangle)
      == CommandResult { stderr: if has_other_damage { damage_warning } else { "" } }
  })
}

test "forget warns of a damaged version unless it drops it" with scenarios {
  with_versions(() => {
    _ = damage_version("arch", 2)
    succeed_with_warning("forget shop arch --version 1")
    succeed(each("forget shop arch", "forget shop arch --version 2"))
    expect run_command("check shop").exit_code == 0
  })
}
