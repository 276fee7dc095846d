// Two commands at once. Those that race with a rename for its names are in renames.tests.
import server/scenarios { check_concurrent }
import ./helpers/commands { ShopCommand, each_change }
import ./helpers/shops { curve, peak, reads, version_reads, with_two_outlines, with_versions }

test "two commands at once act as if one ran after the other" with scenarios {
  commands = [ShopCommand.save, :replace, :delete, :fetch, :check]
  (first, second) = (each(commands), each(commands))
  with_two_outlines(
    () => check_concurrent(
      first.arguments,
      second.arguments,
      reads: reads,
      first_input: curve(700, 1),
      second_input: curve(700, 2),
    )
  )
}

test "a change to the versions and another command act as if one ran after the other"
    with scenarios {
  set_time_limit(120s)
  change = each_change()
  paused =
    each("restore shop arch --version 1", "forget shop arch", "keep shop 1", "history shop arch")
  with_versions(() => check_concurrent(paused, change, reads: version_reads, second_input: peak))
}
