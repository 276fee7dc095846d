// A plain model of a file with no earlier versions, which is a map from names to outlines.
import server/scenarios { run_command, write_file }
import /src/outline
import /src/page
import ./commands { expect_output, pages_in_shop, shop_bytes, succeed }
import ./harm { Harm, decode_page, harm_page }
import ./shops { curve, triangle }

pub type Pane = arch | gable | oval
pub type Pages = Int where 1 <= it <= 3
pub type Step = save(Pane, Pages) | replace(Pane, Pages) | delete(Pane)
pub type Steps = List<Step> where it.size <= 12

fn curve_of(pages: Pages, seed: Int) -> Text { curve([3, 700, 1200][pages - 1], seed) }

// Runs the steps on the file and on a map from names to outlines, and returns the map.
pub fn run_steps(steps: [Step]) -> Map<Text, Text> {
  var model = Map<Text, Text>()
  for seed, step in steps {
    (verb, name, input) = match step {
      :save(pane, pages) => ("save", pane.name, curve_of(pages, seed))
      :replace(pane, pages) => ("replace", pane.name, curve_of(pages, seed))
      :delete(pane) => ("delete", pane.name, "")
    }

    is_allowed = model.has(name) != (step is :save(_, _))
    result = run_command("{verb} shop {name}", input: input)
    expect result.exit_code == if is_allowed { 0 } else { 1 }
    if not is_allowed { continue }
    if step is :delete(_) { _ = model.swap_remove(name) } else { model[name] = input }
  }

  model
}

// The file must list all of the map's names, and give back each outline but the one that's lost.
pub fn expect_outlines(model: Map<Text, Text>, lost: Text? = none) {
  expect_output("list shop", model.keys().sorted().map(name => "{name}\n").join(""))
  for name, text in model {
    if lost != name { expect_output("fetch shop {name}", text) }
  }
}

// The outline whose points are on this page. It goes by the bytes, and doesn't ask the catalog.
pub fn owner_of(number: Int, model: Map<Text, Text>) -> Text? {
  found = decode_page(number)
  for name, text in model {
    payload = outline.parse(text).encode()
    if payload.chunks(page.capacity).any(part => part == found.payload) { return name }
  }

  none
}

// Tries the harm on each page in turn. One change has to put everything right again.
pub fn expect_only_owners_lost(model: Map<Text, Text>, harm: Harm) {
  (sound, page_count) = (shop_bytes(), pages_in_shop())

  // A cut anywhere else would damage more than one page.
  first = if harm is :cut(_) { page_count - 1 } else { 0 }
  for number in first..page_count {
    lost = owner_of(number, model)
    harm_page(number, harm)
    expect_outlines(model, lost)

    succeed(if lost is some(name) { "replace shop {name}" } else { "save shop round" }, triangle)
    var mended = copy model
    mended[lost else "round"] = triangle
    expect_outlines(mended)
    expect run_command("check shop").exit_code == 0
    write_file("shop", sound)
  }
}
