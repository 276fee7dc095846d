// Damage to one copy of the catalog, or to both.
import server/scenarios { check_all_or_nothing }
import /src/page
import ./helpers/commands {
  catalog_copy_message, expect_every_command_refused, expect_output, expect_refusal, shop_bytes,
  succeed,
}
import ./helpers/harm { Harm, corrupt_page, cut_shop_to, flip_bit, harm_page, payload_byte }
import ./helpers/shops {
  curve, long_name, peak, reads, triangle, with_long_catalog, with_two_outlines, with_two_peaks,
}

test "a flipped bit or a lost byte in the catalog costs no outline" with scenarios {
  with_two_peaks(() => {
    last = shop_bytes().size - 1
    if each(true, false) { flip_bit(last) } else { cut_shop_to(last) }
    expect_output("fetch shop arch", peak)
    expect_output("fetch shop gable", peak)
  })
}

test "check reports a damaged copy of the catalog, and any change repairs it" with scenarios {
  number = each(12, 13, 14, 18, 19, 20)
  harm =
    each(Harm.flipped(payload_byte), Harm.flipped(page.next_offset), Harm.loops, Harm.leaves(0))

  // The damaged copy's pages are used again at once, so the file keeps its 21 pages.
  (command, usage) = each(
    ("replace shop gable", "7 outlines, 17 pages in use, 4 free"),
    ("save shop oval", "8 outlines, 18 pages in use, 3 free"),
    ("delete shop gable", "6 outlines, 16 pages in use, 5 free"),
    ("rename shop gable oval", "7 outlines, 17 pages in use, 4 free"),
  )
  with_long_catalog(() => {
    harm_page(number, harm)
    expect_refusal("check shop", 3, catalog_copy_message)
    expect_output("fetch shop {long_name(4)}", curve(3, 4))

    succeed(command, triangle)
    expect_output("check shop", "ok: {usage}\n")
  })
}

test "a copy of the catalog that strays into the other counts as damaged" with scenarios {
  (number, next) = each((12, 19), (19, 14))
  with_long_catalog(() => {
    harm_page(number, :points_to(u8(next)))
    expect_refusal("check shop", 3, catalog_copy_message)
    succeed("replace shop gable", triangle)
    expect_output("check shop", "ok: 7 outlines, 17 pages in use, 4 free\n")
  })
}

test "whatever fails during a repair of the catalog, the state is old or new" with scenarios {
  set_time_limit(120s)
  (number, harm) =
    each((8, Harm.flipped(payload_byte)), (9, Harm.loops), (9, Harm.cut(0)), (9, Harm.cut(20)))
  command = each("replace shop arch", "delete shop arch", "rename shop arch oval")
  with_two_outlines(() => {
    harm_page(number, harm)
    check_all_or_nothing(command, input: curve(700, 1), reads: reads)
  })
}

test "damage to both copies of the catalog stops every command" with scenarios {
  with_two_outlines(() => {
    harm_page(8, :loops)
    harm_page(9, :loops)
    expect_every_command_refused("the catalog is damaged: its chain loops back to page 8")
  })
}

test "with no sound spare, damage to any page of a long root stops every command" with scenarios {
  (number, harm, reason) = each(
    (12, Harm.flipped(payload_byte), "page 12 is corrupt"),
    (13, Harm.flipped(payload_byte), "page 13 is corrupt"),
    (14, Harm.flipped(payload_byte), "page 14 is corrupt"),
    (14, Harm.points_to(12), "its chain loops back to page 12"),
    (13, Harm.points_to(21), "its chain points to page 21, outside the file's data pages"),
    (13, Harm.points_to(0), "its chain doesn't hold what was saved"),
    (12, Harm.points_to(15), "its chain doesn't hold what was saved"),
  )
  with_long_catalog(() => {
    corrupt_page(19)
    harm_page(number, harm)
    expect_every_command_refused("the catalog is damaged: {reason}")
  })
}
