// Renaming an outline. cuts.tests and older_formats.tests try it on those files too.
import server/scenarios { CommandResult, check_concurrent, run_command }
import /src/main { with_shop }
import ./helpers/commands {
  corrupt_message, damage_warning, expect_output, expect_refusal, no_version, still_has_versions,
  succeed, succeed_with_warning,
}
import ./helpers/harm { corrupt_page, damage_version }
import ./helpers/shops { curve, expect_arch_versions, peak, reads, version_reads, with_versions }

test "a quote's template takes the job's name, and keeps its history" with scenarios {
  with_shop(() => {
    succeed("keep shop 2")
    succeed("save shop quote-14", "0 0\n600 0\n300 450.25\n")
    succeed("replace shop quote-14", "0 0\n620 0\n620 300\n0 465.5\n")
    succeed("rename shop quote-14 porch")
    expect_refusal("rename shop porch porch", 1, "there's already an outline named porch")
    expect_output(
      "history shop porch",
      "2 current points=4 width=620 height=465.5\n1 earlier points=3 width=600 height=450.25\n",
    )
    expect_refusal("fetch shop quote-14 --version 1", 1, no_version("quote-14"))
  })
}

test "a rename uses no number, and leaves the old name unknown" with scenarios {
  with_versions(() => {
    succeed("rename shop arch Arch")
    expect_output("list shop", "Arch\ngable\n")
    expect_output("list shop --deleted", "")
    for verb in ["fetch", "replace", "delete", "history", "forget"] {
      expect_refusal("{verb} shop arch", 1, "there's no outline named arch", peak)
    }

    for verb in ["fetch", "restore", "forget"] {
      expect_refusal("{verb} shop arch --version 2", 1, no_version("arch"))
    }

    succeed("save shop arch", curve(3, 5))
    expect_arch_versions([5])
    for number in 1..=3 {
      expect_output("fetch shop Arch --version {number}", curve(3, number))
    }
  })
}

test "a rename that's refused leaves the file untouched, even if it needs repair" with scenarios {
  with_versions(() => {
    succeed("save shop oval", peak)
    succeed("delete shop oval")
    corrupt_page(0)
    expect_refusal("rename shop bay porch", 1, "there's no outline named bay")
    expect_refusal("rename shop oval porch", 1, "there's no outline named oval")
    expect_refusal("rename shop arch gable", 1, "there's already an outline named gable")
    expect_refusal("rename shop arch arch", 1, "there's already an outline named arch")
    expect_refusal("rename shop arch oval", 1, still_has_versions("oval"))
    for names in ["", "arch", "arch ''", "'' porch", "arch 'a\nb'", "'a\nb' porch", "arch -x"] {
      expect_refusal("rename shop {names}", 2)
    }
  })
}

test "a rename takes a deleted name only once it has no sound version" with scenarios {
  with_versions(() => {
    succeed("delete shop arch")
    (first, second) = each((2, 3), (3, 2))
    var stderr = ""
    for number in [first, second] {
      expect_refusal("rename shop gable arch", 1, still_has_versions("arch"))
      expect_output("fetch shop arch --version {number}", curve(3, number))
      if each(true, false) {
        expect run_command("forget shop arch --version {number}") == CommandResult { stderr }
      } else {
        _ = damage_version("arch", number)
        stderr = damage_warning
      }
    }

    succeed("rename shop gable arch")
    expect_arch_versions([4])
    expect run_command("check shop").stdout.starts_with("ok: 1 outline, 5 pages in use")
  })
}

test "a damaged version stays damaged under its new name" with scenarios {
  number = each(2, 3)
  with_versions(() => {
    message = corrupt_message("porch", number, damage_version("arch", number))
    succeed_with_warning("rename shop arch porch")
    for command in ["check shop", "fetch shop porch --version {number}"] {
      expect_refusal(command, 3, message)
    }

    expect_output("fetch shop porch --version 1", curve(3, 1))
  })
}

test "a rename and a command on either name act as if one ran after the other" with scenarios {
  set_time_limit(120s)
  other = each(
    "rename shop arch oval",
    "rename shop gable porch",
    "rename shop gable arch",
    "save shop porch",
    "replace shop arch",
    "delete shop arch",
    "list shop",
  )
  (first, second) = each(("rename shop arch porch", other), (other, "rename shop arch porch"))
  with_versions(
    () => check_concurrent(
      first,
      second,
      reads: version_reads,
      first_input: peak,
      second_input: peak,
    )
  )
}
