// A kill, a power cut or a failing disk at each file operation of a change. The tests of a repair,
// a cut file and an older format are with those subjects.
import server/scenarios { check_all_or_nothing }
import /src/main { with_shop }
import /src/page
import ./helpers/commands { each_change }
import ./helpers/harm { Harm, payload_byte, with_damaged_arch }
import ./helpers/shops {
  curve, long_name, reads, triangle, version_reads, with_long_catalog, with_two_outlines,
  with_versions,
}

test "whatever fails, a new file is whole or missing" with scenarios {
  with_shop(() => check_all_or_nothing("create other", reads: ["check other"]))
}

// The file has two free pages, so a long outline both reuses pages and makes the file grow.
test "whatever fails during a change, the state is the old one or the new one" with scenarios {
  set_time_limit(120s)
  command = each("replace shop arch", "save shop oval", "delete shop arch")
  with_two_outlines(() => check_all_or_nothing(command, input: curve(1200, 1), reads: reads))
}

test "whatever fails during a change to the versions, the state is old or new" with scenarios {
  set_time_limit(120s)
  command = each_change()
  with_versions(() => check_all_or_nothing(command, input: curve(700), reads: version_reads))
}

test "whatever fails as a long catalog grows or shrinks, the state is old or new" with scenarios {
  set_time_limit(120s)
  page_long_name = "n".repeat(page.size)
  command = each(
    "replace shop arch",
    "save shop {page_long_name}",
    "delete shop {long_name(0)}",
    "rename shop arch {page_long_name}",
  )
  fetches = [page_long_name, long_name(0), long_name(4)].map(name => "fetch shop {name}")
  with_long_catalog(() => check_all_or_nothing(command, input: triangle, reads: reads + fetches))
}

test "whatever fails during a change to a damaged file, the state is old or new" with scenarios {
  set_time_limit(120s)
  command =
    each("replace shop arch", "replace shop gable", "delete shop arch", "rename shop arch oval")
  (number, harm) = each(
    (8, Harm.points_to(3)),
    (8, Harm.points_to(13)),
    (9, Harm.flipped(payload_byte)),
    (9, Harm.cut(0)),
    (9, Harm.cut(100)),
  )
  with_damaged_arch(
    number,
    harm,
    () => check_all_or_nothing(command, input: curve(700, 1), reads: reads),
  )
}
