// Reads an exported file as a renderer would, from its text alone. It follows every reference, and
// panics at a tag or an attribute that it doesn't know, since that could hide or move anything.

data Element { tag: Text, attributes: Map<Text, Text>, children: List<Element> = [] }

pub fn number(text: Str) -> F64 { text.to_float() else panic("{text} isn't a number") }

fn whole(text: Str) -> Int { text.to_int() else panic("{text} isn't a whole number") }

fn unwrapped(text: Str, start: Str, end: Str) -> Text {
  text.strip_prefix(start)?.strip_suffix(end) else panic("{text} isn't {start}…{end}")
}

fn start_tag(text: Str) -> Element {
  (tag, rest) = text.cut(' ')
  pieces = (rest else "").split('"').list()
  if pieces.size % 2 == 0 or pieces.last() != "" { panic("{text} is badly quoted") }
  var attributes = Map<Text, Text>()
  for at in 0..pieces.size - 1 by 2 {
    name = unwrapped(pieces[at], if at == 0 { "" } else { " " }, "=")
    if attributes.has(name) { panic("<{tag}> has {name} twice") }
    attributes[name] = pieces[at + 1]
  }

  Element { tag, attributes }
}

fn parse(file: Str) -> Element {
  var open: List<Element> = [start_tag("file")]
  for piece in file.split('<').list()[1..] {
    text = piece.cut('>').0
    if text.strip_prefix("/") is some(tag) {
      if open[open.size - 1].tag != tag { panic("</{tag}> closes something else") }
    } else {
      open.push(start_tag(text.strip_suffix("/") else text))
      if not text.ends_with("/") { continue }
    }

    done = open.pop() else panic("nothing is open")
    open[open.size - 1].children.push(done)
  }

  if open.size != 1 or open[0].children.size != 1 { panic("the file isn't one element") }
  open[0].children[0]
}

fn Element.get(self, name: Str) -> Text {
  @attributes.get(name) else panic("<{@tag}> has no {name}")
}

fn Element.length(self, name: Str) -> Int { whole(@attributes.get(name) else "0") }

fn Element.insist_on(self, tag: Str, known: [Str]) {
  if @tag != tag { panic("there's a <{@tag}> in place of a <{tag}>") }
  for name, _ in @attributes {
    if not known.has(name) { panic("<{tag}> has an unknown {name}") }
  }
}

fn Element.all_with_id(self, id: Str) -> List<Element> {
  below = @children.flat_map(child => child.all_with_id(id))
  if @attributes.get("id") == id { below + [self] } else { below }
}

fn Element.count_of(self, tag: Str) -> Int {
  @children.sum(child => child.count_of(tag)) + (if @tag == tag { 1 } else { 0 })
}

fn Element.target(self, reference: Str) -> Element {
  found = @all_with_id(unwrapped(reference, "#", ""))
  if found.size != 1 { panic("{reference} names {found.size} elements") }
  found[0]
}

fn Element.used_by(self, copier: Element) -> Element {
  copier.insist_on("use", ["href"])
  @target(copier.get("href"))
}

pub data Area { left: Int = 0, top: Int = 0, right: Int, bottom: Int }

pub fn Area.covers(self, other: Area) -> Bool {
  @left <= other.left and @top <= other.top and other.right <= @right and other.bottom <= @bottom
}

fn Element.area(self) -> Area {
  (left, top) = (@length("x"), @length("y"))
  Area { left, top, right: left + @length("width"), bottom: top + @length("height") }
}

// The fill of a rectangle that has to leave none of an area bare.
fn Element.fill_over(self, area: Area) -> Text {
  @insist_on("rect", ["x", "y", "width", "height", "fill"])
  if not @area().covers(area) { panic("{@get("fill")} leaves a gap") }
  @get("fill")
}

// Where a path's origin is in the tile. A mirror image has a `facing` of -1.
pub data Place { x: Int = 0, y: Int = 0, facing: Int = 1 }

fn Place.moved(self, x: Int, y: Int) -> Place { Place { ..self, x: @x + @facing * x, y: @y + y } }

fn Place.inside(self, element: Element) -> Place {
  transform = element.attributes.get("transform") else "translate(0)"
  unmirrored = transform.strip_suffix(" scale(-1 1)")
  offsets = unwrapped(unmirrored else transform, "translate(", ")")
  (x, y) = offsets.cut(' ')
  var place = @moved(whole(x), whole(y else "0"))
  if unmirrored is not none { place.facing = -place.facing }
  place.moved(element.length("x"), element.length("y"))
}

pub data Painted { place: Place, path: Text, fill: Text, stroke: Text, width: F64 }

fn paint(root: Element, element: Element, outer: Place, edit painted: List<Painted>) {
  place = outer.inside(element)
  match element.tag {
    "g" => {
      element.insist_on("g", ["id", "transform"])
      for child in element.children { paint(root, child, place, edit painted) }
    }
    "use" => {
      element.insist_on("use", ["href", "transform", "x", "y"])
      paint(root, root.target(element.get("href")), place, edit painted)
    }
    else => {
      element.insist_on("path", ["d", "fill", "stroke", "stroke-width"])
      (path, fill, stroke) = (element.get("d"), element.get("fill"), element.get("stroke"))
      painted.push(Painted {
        place,
        path,
        fill,
        stroke,
        width: number(element.get("stroke-width")),
      })
    }
  }
}

// A flat color, under one cell of dots that's repeated. Each dot is given by the square round it.
pub data Ground { color: Text, cell: Area, dots: List<Area>, dot_color: Text }

// A dot is two half circles, from its left side to its right and back.
fn read_dot(path: Str) -> Area {
  [start, out, back] = path.split('a').list() else panic("{path} isn't two arcs")
  (x, y) = start.cut(' ')
  (left, middle, radius) = (whole(x), whole(y else ""), whole(out.cut(' ').0))
  arc = "{radius} {radius} 0 0 0"
  if out != "{arc} {2 * radius} 0" or back != "{arc} {-2 * radius} 0" {
    panic("{path} isn't round")
  }

  Area { left, top: middle - radius, right: left + 2 * radius, bottom: middle + radius }
}

// The file has rows of dots, which have to come to one square cell, repeated all over the frame.
fn read_ground(root: Element, color: Str, rows: Element) -> Ground {
  rows.insist_on("g", ["fill"])
  (frame, first) = (root.area(), rows.children[0])
  side = frame.bottom / rows.children.size
  for at, row in rows.children {
    row.insist_on("use", ["href", "y"])
    if row.get("href") != first.get("href") or row.length("y") != at * side {
      panic("the rows of dots are uneven")
    }
  }

  path = root.target(first.get("href"))
  path.insist_on("path", ["id", "d"])
  row = unwrapped(path.get("d"), "M", "").split('M').list().map(dot => read_dot(dot))
  dots = row.filter(dot => dot.left < side)
  repeated = List
    .filled_by(frame.right / side, at => at * side)
    .flat_map(x => dots.map(dot => Area { ..dot, left: dot.left + x, right: dot.right + x }))
  if row != repeated { panic("the dots in a row are uneven") }
  Ground { color, cell: Area { right: side, bottom: side }, dots, dot_color: rows.get("fill") }
}

// What shows in a file's frame. The paths are in the order that they're painted, over the ground.
pub data Picture { frame: Area, ground: Ground, paths: List<Painted> }

fn Element.shown(self) -> List<Element> {
  @children.filter(child => child.tag != "title" and child.tag != "defs")
}

// The name of each kind of element, and the value of each fill and stroke, in what a file shows.
pub data Ingredients { tags: Set<Text>, paints: Set<Text> }

// This accepts any tag, so that a test can say which are allowed.
pub fn read_ingredients(file: Str) -> Ingredients {
  root = parse(file)
  var tags = Set<Text>(), paints = Set<Text>(), followed = Set<Text>(), waiting = root.shown()
  loop {
    element = waiting.pop() else return Ingredients { tags, paints }
    tags.add(element.tag)
    for name, value in element.attributes {
      if name is "fill" | "stroke" { paints.add(value) }
      if name == "href" and followed.add(value) { waiting.push(root.target(value)) }
    }

    waiting.extend(element.children)
  }
}

pub fn read_picture(file: Str) -> Picture {
  root = parse(file)
  root.insist_on("svg", ["xmlns", "width", "height", "viewBox", "preserveAspectRatio"])
  if root.get("xmlns") != "http://www.w3.org/2000/svg" { panic("the file isn't SVG") }
  if root.get("preserveAspectRatio") != "xMidYMid slice" { panic("scaling could bare an edge") }
  size = unwrapped(root.get("viewBox"), "0 0 ", "").words().list().map(word => whole(word))
  frame = Area { right: size[0], bottom: size[1] }
  if root.area() != frame { panic("the file's size in pixels isn't its frame's") }

  [sheet] = root.shown() else panic("the file doesn't show just one sheet")
  cloth = root.target("#cloth")
  cloth.insist_on("pattern", ["id", "width", "height", "patternUnits"])
  if cloth.get("patternUnits") != "userSpaceOnUse" { panic("the pattern is in other units") }
  if cloth.area() != frame or cloth.children != [sheet] { panic("the pattern isn't what shows") }

  tile = root.used_by(sheet)
  tile.insist_on("g", ["id", "stroke-linecap", "stroke-linejoin"])
  if tile.get("stroke-linecap") != "round" or tile.get("stroke-linejoin") != "round" {
    panic("the thread would have spikes at its pegs")
  }

  [flat, dotted, ..] = tile.children else panic("the cloth has no ground")
  var paths = List<Painted>()
  for layer in tile.children[2..] { paint(root, layer, Place {}, edit paths) }

  Picture { frame, ground: read_ground(root, flat.fill_over(frame), dotted), paths }
}

// The paths that a file defines, each just once, however often its picture copies them.
pub data Parts { spaces: List<List<Painted>>, thread: List<Painted> }

fn Element.painted_by(self, part: Element) -> List<Painted> {
  var paths = List<Painted>()
  paint(self, part, Place {}, edit paths)
  paths
}

pub fn read_parts(file: Str) -> Parts {
  root = parse(file)
  spaces = root.target("#spaces").children.map(space => root.painted_by(space))
  thread = root.painted_by(root.target("#thread"))
  known = spaces.sum(space => space.size) + thread.size + root.target("#dots").count_of("path")
  if root.count_of("path") != known { panic("a path isn't a space's, the thread's or the dots'") }
  Parts { spaces, thread }
}
