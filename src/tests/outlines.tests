// Saving, fetching, replacing and deleting outlines, and the reuse of their pages.
import server/scenarios { run_command }
import /src/main { with_shop }
import ./helpers/commands { expect_output, pages_in_shop, succeed }
import ./helpers/outline_model { Steps, expect_outlines, run_steps }
import ./helpers/shops { curve, triangle }

test "short and long outlines come back as they were saved" with scenarios {
  with_shop(() => {
    expect_output("list shop", "")
    succeed("save shop gable", triangle)
    succeed("save shop arch", curve(1200))
    expect_output("fetch shop gable", triangle)
    expect_output("fetch shop arch", curve(1200))
    expect_output("list shop", "arch\ngable\n")
  })
}

test "replacing an outline over and over needs room for just two versions" with scenarios {
  with_shop(() => {
    succeed("save shop arch", curve(1200))
    for seed in 1..=10 {
      succeed("replace shop arch", curve(1200, seed))

      // There are two headers, and each version has three pages and two copies of the catalog.
      expect pages_in_shop() == 12
      expect_output("fetch shop arch", curve(1200, seed))
    }
  })
}

test "a deleted outline's pages go to the next ones" with scenarios {
  with_shop(() => {
    succeed("save shop arch", curve(1200))
    succeed("save shop gable", triangle)
    succeed("delete shop arch")
    expect pages_in_shop() == 10

    succeed("save shop oval", curve(1200, 1))
    expect pages_in_shop() == 10
    expect_output("fetch shop oval", curve(1200, 1))
    expect_output("fetch shop gable", triangle)
  })
}

test "check counts the pages of a sound file" with scenarios {
  with_shop(() => {
    expect_output("check shop", "ok: 0 outlines, 2 pages in use, 0 free\n")
    succeed("save shop arch", curve(1200))
    expect_output("check shop", "ok: 1 outline, 7 pages in use, 0 free\n")
    succeed("replace shop arch", triangle)
    expect_output("check shop", "ok: 1 outline, 5 pages in use, 5 free\n")
  })
}

test "any series of changes matches a map from names to outlines" (steps: Steps) with scenarios {
  with_shop(() => {
    expect_outlines(run_steps(steps))
    expect run_command("check shop").exit_code == 0
  })
}
