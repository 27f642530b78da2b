// Chosen colors and fillings together, from the page to the link and the file.
import test_tabs { BrowserTab, css, role }
import ./helpers {
  download, export, lowest_eye, open_at, open_under, own_colors, selector, thread, watchers_link,
  watchers_patches,
}
import ./room { room_at, roomiest_point }
import ./svg_reader { read_parts, read_picture }

with test_tabs

const own_fillings = "veins.plain.iris"

fn choose_fillings(tab: BrowserTab) {
  tab.click(role(:tab, "Fillings"))
  for choice in ["Veins for eyes", "Plain for scales", "Iris for leaves"] { tab.click(choice) }
}

fn open_colorway() -> BrowserTab {
  tab = open_under("Dyes", 0)
  tab.type("Dye 2", "#0b5d3b")
  tab.type("Ground", "#f3e7cd")
  choose_fillings(tab)
  tab
}

const dots = "path[d*='a']"
const an_iris = "path[stroke-width='2.5']"

// Counts a kind of mark in some of the gorge's spaces.
fn count_in(tab: BrowserTab, places: [Int], mark: Str) -> Int {
  tab.count(css(".dyed > :is({places.map(at => ":nth-child({at + 1})").join(", ")}) > {mark}"))
}

test "new fillings go in their families, and leave the thread and the tally" {
  set_time_limit(120s)
  tab = open_at(72)
  before = thread(tab)
  choose_fillings(tab)
  expect tab.texts(css("[role=tabpanel] [aria-pressed=true]")) == ["Veins", "Plain", "Iris"]
  expect tab.texts(css(".tally span")) == ["7 eyes", "22 scales", "13 leaves"]
  expect thread(tab) == before

  // These are its sliver, dye, waxed blades, dyed blades, midrib and crackle.
  expect lowest_eye(tab) == "#222a80 #e9a114 #fbf0d9 #222a80 #100f35 #100f35"

  var scales = List<Int>(), roomy_leaves = List<Int>()
  for at, patch in watchers_patches() {
    has_room = room_at(patch.space, roomiest_point(patch.space)) >= 12.5
    if patch.space.shape() == :scale { scales.push(at) }
    if patch.space.shape() == :leaf and has_room { roomy_leaves.push(at) }
  }

  expect count_in(tab, scales, dots) == 0 and count_in(tab, roomy_leaves, dots) > 0
  expect count_in(tab, roomy_leaves, an_iris) == roomy_leaves.size
  expect tab.count(css(".dyed {an_iris}")) == roomy_leaves.size
}

test "a colorway is in the preview and in both files, and its link gives the same bytes" {
  set_time_limit(120s)
  tab = open_colorway()
  expect tab.address() == watchers_link.replace("market", "{own_colors}-{own_fillings}")
  friend = open_at(0, address: tab.address())
  layout = each("Strips", "Mirrored")
  text = download(tab, layout: layout).text()
  expect export(friend, layout: layout) == text
  file = read_picture(text)
  expect (file.ground.color, file.ground.dot_color) == ("#f3e7cd", "#3049b8")
  expect file.paths[file.paths.size - 2].stroke == "#100f35"
  expect file.paths.any(it => it.fill == "#0b5d3b")

  parts = read_parts(text)
  expect tab.count(css("#spaces path")) == parts.spaces.sum(space => space.size)
  expect parts.thread.size == 2
  iris = file.paths.first_where(it => it.width == 2.5) else panic("there's no iris")
  expect tab.count(css("#spaces {selector(iris.path, iris.fill, iris.stroke, iris.width)}")) > 0
}

test "a surprise keeps a colorway, a palette keeps its fillings, and a swatch keeps nothing" {
  set_time_limit(120s)
  tab = open_colorway()
  before = tab.address()
  tab.click("Surprise me")
  expect tab.address() != before and tab.address().ends_with("-{own_colors}-{own_fillings}")
  tab.click(role(:tab, "Dyes"))
  tab.click("Harmattan")
  expect tab.address().ends_with("-harmattan-{own_fillings}")
  expect tab.value("Ink") == "#25101c" and tab.value("Ground") == "#25101c"
  tab.click("Undo")
  expect tab.address().ends_with("-{own_colors}-{own_fillings}") and tab.value("Dye 2") == "#0b5d3b"
  tab.click("Watchers")
  expect tab.address() == watchers_link
}
