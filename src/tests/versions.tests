// Numbers, the limit, history, restore and forget.
import server/scenarios { run_command, write_file }
import /src/main { with_shop }
import ./helpers/commands { corrupt_message, expect_output, expect_refusal, no_version, succeed }
import ./helpers/harm { corrupt_page, damage_version }
import ./helpers/shops {
  curve, expect_arch_versions, peak, single_catalog_file, triangle, unversioned_file,
  with_two_peaks, with_versions,
}
import ./helpers/version_model { Action, Actions, Model }

test "versions take their numbers from one count, and none is used twice" with scenarios {
  with_two_peaks(() => {
    succeed("delete shop gable")
    expect_refusal("save shop arch", 1, "there's already an outline named arch", triangle)
    succeed("save shop gable", triangle)
    expect_output("fetch shop arch --version 1", peak)
    expect_output("fetch shop gable --version 3", triangle)
    for number in ["1", "2", "4", "9223372036854775808", "99999999999999999999999"] {
      expect_refusal("fetch shop gable --version {number}", 1, no_version("gable"))
    }

    for number in ["0", "-1", "1.5", "x", "''", ""] {
      expect_refusal("fetch shop gable --version {number}", 2)
    }
  })
}

test "the limit starts at 0, and can be set from 0 to 100" with scenarios {
  with_shop(() => {
    if each(false, true) {
      write_file("shop", each(single_catalog_file, unversioned_file))
    }

    expect_output("keep shop", "0\n")
    succeed("keep shop 100")
    for limit in ["101", "-1", "1.5", "x", "99999999999999999999"] {
      expect_refusal("keep shop {limit}", 2)
    }

    expect_output("keep shop", "100\n")
  })
}

test "a name keeps its newest versions, and the pages of the rest are used again" with scenarios {
  with_versions(() => {
    expect_arch_versions([1, 2, 3])
    expect_output("check shop", "ok: 2 outlines, 8 pages in use, 2 free\n")
    succeed("replace shop arch", curve(3, 5))
    expect_arch_versions([2, 3, 5])

    succeed("replace shop gable", peak)
    succeed("keep shop 1")
    expect_arch_versions([3, 5])
    succeed("keep shop 0")
    expect_arch_versions([5])
    expect_output("check shop", "ok: 2 outlines, 6 pages in use, 5 free\n")

    succeed("keep shop 2")
    for _ in 0..10 { succeed("replace shop arch", peak) }
    expect_output("check shop", "ok: 2 outlines, 8 pages in use, 3 free\n")
  })
}

test "a deleted name is unknown, but keeps its versions for when it's saved again" with scenarios {
  with_versions(() => {
    succeed("delete shop arch")
    for verb in ["fetch", "replace", "delete"] {
      expect_refusal("{verb} shop arch", 1, "there's no outline named arch", peak)
    }

    expect_output("list shop", "gable\n")
    expect_output("list shop --deleted", "arch\n")
    expect_output("check shop", "ok: 1 outline, 7 pages in use, 3 free\n")
    expect_arch_versions([2, 3])

    succeed("save shop arch", curve(3, 5))
    expect_output("list shop --deleted", "")
    expect_arch_versions([2, 3, 5])
  })
}

test "history describes each version, newest first" with scenarios {
  with_versions(() => {
    succeed("replace shop gable", triangle)
    succeed("replace shop gable", curve(1200))
    earlier = "5 earlier points=3 width=600 height=450.25\n4 earlier points=3 width=2 height=0\n"
    expect_output("history shop gable", "6 current points=1200 width=1199 height=0\n{earlier}")

    succeed("keep shop 3")
    succeed("delete shop gable")
    expect_output("history shop gable", "6 earlier points=1200 width=1199 height=0\n{earlier}")

    succeed("keep shop 0")
    expect_refusal("history shop gable", 1, "there's no outline named gable")
  })
}

test "a mistaken replacement can be undone" with scenarios {
  with_shop(() => {
    succeed("keep shop 1")
    succeed("save shop gable", "-300 0\n300 0\n0 450.250\n")
    succeed("replace shop gable", "10 5\n630.5 5\n")
    succeed("restore shop gable --version 1")
    expect_output(
      "history shop gable",
      "3 current points=3 width=600 height=450.25\n2 earlier points=2 width=620.5 height=0\n",
    )
    expect_output("fetch shop gable --version 2", "10 5\n630.5 5\n")
    expect_refusal("fetch shop gable --version 1", 1, no_version("gable"))
  })
}

test "restore brings back a deleted name, or mends a damaged one" with scenarios {
  with_versions(() => {
    _ = damage_version("arch", 3)
    if each(true, false) { succeed("delete shop arch") }
    succeed("restore shop arch --version 2")
    expect_output("fetch shop arch", curve(3, 2))
    expect_output("fetch shop arch --version 5", curve(3, 2))
    expect_output("fetch shop arch --version 1", curve(3, 1))
    expect run_command("check shop").stdout.starts_with("ok: 2 outlines, 8 pages in use")
  })
}

test "restoring a missing or damaged version changes nothing" with scenarios {
  with_versions(() => {
    message = corrupt_message("arch", 2, damage_version("arch", 2))
    corrupt_page(0)
    expect_refusal("restore shop arch --version 2", 3, message)
    expect_refusal("restore shop arch --version 4", 1, no_version("arch"))
    expect_refusal("restore shop oval --version 1", 1, no_version("oval"))
    expect_refusal("restore shop arch", 2)
    expect_refusal("restore shop arch --version 0", 2)
  })
}

test "forget drops one earlier version, or all of them" with scenarios {
  with_versions(() => {
    succeed("forget shop arch --version 2")
    expect_arch_versions([1, 3])
    succeed("replace shop arch", curve(3, 5))
    expect_arch_versions([1, 3, 5])
    succeed("forget shop arch")
    expect_arch_versions([5])

    succeed("delete shop arch")
    succeed(each("forget shop arch", "forget shop arch --version 5"))
    expect_output("list shop --deleted", "")
    succeed("save shop arch", curve(3, 6))
    expect_arch_versions([6])
  })
}

test "forget refuses whatever isn't an earlier version, and changes nothing" with scenarios {
  with_versions(() => {
    expect_refusal(
      "forget shop arch --version 3",
      1,
      "the current version of arch can't be forgotten",
    )
    expect_refusal("forget shop gable --version 1", 1, no_version("gable"))
    expect_refusal("forget shop gable", 1, "the outline gable has no earlier versions")
    expect_refusal("forget shop oval", 1, "there's no outline named oval")
    expect_refusal("forget shop arch --version 0", 2)
    expect_refusal("forget shop arch --version", 2)
  })
}

test "any series of changes and damage matches a plain list of versions" (actions: Actions)
    with scenarios {
  set_time_limit(120s)
  with_shop(() => {
    var model = Model {}
    for action in [Action.keep(2), Action.store(:arch), Action.store(:arch)] { model.act(action) }
    for action in actions {
      model.act(action)
      model.expect_same_as_file()
    }
  })
}
