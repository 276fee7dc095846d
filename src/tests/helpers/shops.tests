// The shapes and files that tests start from.
import /src/main { with_shop }
import ./commands { expect_output, expect_refusal, no_version, succeed }

pub const triangle = "0 0\n600 0\n300.5 -450.25\n"
pub const peak = "0 0\n600 0\n300 450\n"

// The text of an outline. 400 points take one page, 700 take two, and 1,200 take three.
pub fn curve(points: Int, seed: Int = 0) -> Text {
  List.filled_by(points, i => "{1000 + i} {1000 + seed}.5\n").join("")
}

// Puts arch in pages 2 to 4, gable in 7, the catalog's root in 8 and its spare in 9. 5 and 6 are
// free.
pub fn with_two_outlines(scene: fn()) {
  with_shop(() => {
    succeed("save shop arch", curve(1200))
    succeed("save shop gable", triangle)
    scene()
  })
}

// Puts arch in page 2, and ends the file with a page of the catalog.
pub fn with_two_peaks(scene: fn()) {
  with_shop(() => {
    succeed("save shop arch", peak)
    succeed("save shop gable", peak)
    scene()
  })
}

// Makes a file of 12 pages, with gable in 2, arch in 3, 4, 8 and 9, and the catalog in 6 and 7.
pub fn with_arch_after_catalog(scene: fn()) {
  with_shop(() => {
    succeed("save shop gable", triangle)
    succeed("save shop oval", triangle)
    succeed("save shop arch", curve(1500))
    succeed("delete shop oval")
    scene()
  })
}

// Two of these names fit in a page of the catalog.
pub fn long_name(index: Int) -> Text { "{index}".repeat(1900) }

// Adds five long names to `with_two_outlines`, which puts the catalog's root in pages 12 to 14, and
// its spare in 18 to 20. Pages 11 and 15 to 17 are free, and still hold the previous catalog.
pub fn with_long_catalog(scene: fn()) {
  with_two_outlines(() => {
    for index in 0..5 { succeed("save shop {long_name(index)}", curve(3, index)) }
    scene()
  })
}

// What shows a file's state, for the tests of faults and of two commands at once.
pub const reads: List<Text> = [
  "list shop", "fetch shop arch", "fetch shop gable", "fetch shop oval",
]

// Gives arch version 1, which is the point 1 1. The limit is 5.
pub fn with_one_point(scene: fn()) {
  with_shop(() => {
    succeed("keep shop 5")
    succeed("save shop arch", "1 1\n")
    scene()
  })
}

// Gives arch versions 1 to 3, of which 3 is current, and gable version 4. Each has one page, which
// holds `curve(3, number)`. The limit is 2.
pub fn with_versions(scene: fn()) {
  with_shop(() => {
    succeed("keep shop 2")
    succeed("save shop arch", curve(3, 1))
    for number in 2..=3 { succeed("replace shop arch", curve(3, number)) }
    succeed("save shop gable", curve(3, 4))
    scene()
  })
}

// Of versions 1 to 6, arch has to have just these, each with the shape that `with_versions` gives.
pub fn expect_arch_versions(numbers: [Int]) {
  for number in 1..=6 {
    command = "fetch shop arch --version {number}"
    if numbers.has(number) {
      expect_output(command, curve(3, number))
    } else {
      expect_refusal(command, 1, no_version("arch"))
    }
  }
}

// Like `reads`, for a file that keeps versions.
pub const version_reads: List<Text> = [
  "keep shop",
  "list shop",
  "history shop arch",
  "fetch shop arch",
  "fetch shop arch --version 1",
  "fetch shop gable",
  "history shop porch",
  "fetch shop porch --version 1",
]

// Older builds wrote these three files. The other tests would pass if the layout changed for both
// writing and reading, so don't remake them.
pub const single_catalog_file: [u8] = embed "../../golden/single_catalog.panes"

// The last unversioned build saved oval, gable and arch in this, in that order.
pub const unversioned_file: [u8] = embed "../../golden/unversioned.panes"

// The last pre-generation build gave arch two versions in this, and repaired page 0 once.
pub const pre_generation_file: [u8] = embed "../../golden/pre_generation.panes"
