// Files in the single-catalog, unversioned and pre-generation formats.
import server/scenarios { check_all_or_nothing, run_command, write_file }
import /src/main { with_shop }
import ./helpers/commands {
  expect_every_command_refused, expect_output, expect_refusal, out_of_date_message, succeed,
}
import ./helpers/harm { Harm, corrupt_page, payload_byte, put_back }
import ./helpers/outline_model { expect_only_owners_lost }
import ./helpers/shops {
  curve, peak, pre_generation_file, reads, single_catalog_file, triangle, unversioned_file,
}

test "a single-catalog file can be read and changed" with scenarios {
  with_shop(() => {
    write_file("shop", single_catalog_file)
    expect_output("check shop", "ok: 2 outlines, 6 pages in use, 1 free\n")
    succeed("save shop oval", curve(3))
    expect_output("fetch shop arch", curve(700))
    expect_output("fetch shop gable", triangle)
  })
}

test "a single-catalog file whose catalog is damaged is left alone" with scenarios {
  with_shop(() => {
    write_file("shop", single_catalog_file)
    corrupt_page(6)
    expect_every_command_refused("the catalog is damaged: page 6 is corrupt")
  })
}

test "a single-catalog file's first change protects it from damage to any page" with scenarios {
  harm = each(
    Harm.flipped(payload_byte),
    Harm.filled(0),
    Harm.loops,
    Harm.leaves(0),
    Harm.cut(0),
    Harm.cut(9),
  )
  with_shop(() => {
    write_file("shop", single_catalog_file)
    succeed("replace shop gable", peak)
    expect_only_owners_lost(Map.of_pairs([("arch", curve(700)), ("gable", peak)]), harm)
  })
}

test "whatever fails during a single-catalog file's first change, the state is old or new"
    with scenarios {
  set_time_limit(120s)
  command = each("replace shop arch", "save shop oval", "delete shop arch", "rename shop arch oval")
  with_shop(() => {
    write_file("shop", single_catalog_file)
    check_all_or_nothing(command, input: curve(700, 1), reads: reads)
  })
}

test "an unversioned file's outlines are numbered in list order, and keep their numbers"
    with scenarios {
  with_shop(() => {
    write_file("shop", unversioned_file)
    expect_output("fetch shop arch --version 1", curve(3))
    expect_output("fetch shop oval --version 3", peak)

    succeed("delete shop arch")
    succeed("save shop bay", curve(5))
    expect_output("fetch shop gable --version 2", triangle)
    expect_output("fetch shop oval --version 3", peak)
    expect_output("fetch shop bay --version 4", curve(5))
  })
}

test "a rename keeps the numbers of a single-catalog or unversioned file's outlines"
    with scenarios {
  with_shop(() => {
    is_single = each(true, false)
    write_file("shop", if is_single { single_catalog_file } else { unversioned_file })
    succeed("rename shop arch porch")
    expect_output("fetch shop porch --version 1", curve(if is_single { 700 } else { 3 }))
    expect_output("fetch shop gable --version 2", triangle)
    expect run_command("check shop").exit_code == 0
  })
}

test "a header page that goes back to the single-catalog or unversioned format undoes nothing"
    with scenarios {
  with_shop(() => {
    earlier = each(single_catalog_file, unversioned_file)
    write_file("shop", earlier)
    succeed("replace shop arch", peak)
    put_back(each(0, 1), earlier)
    expect_output("fetch shop arch", peak)
    expect_output("fetch shop gable --version 2", triangle)
    expect_refusal("check shop", 3, out_of_date_message)
  })
}

test "a pre-generation file keeps its versions, and its next change has a generation"
    with scenarios {
  with_shop(() => {
    write_file("shop", pre_generation_file)
    expect_output("check shop", "ok: 1 outline, 6 pages in use, 2 free\n")
    succeed("replace shop arch", "3 3\n")
    put_back(each(0, 1), pre_generation_file)
    for number in 1..=3 {
      expect_output("fetch shop arch --version {number}", "{number} {number}\n")
    }

    expect_refusal("check shop", 3, out_of_date_message)
  })
}
