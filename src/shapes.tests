// Reads a chart back, for the other tests.

// `group` and `outline` are the class and the color of the <g> that a shape is in.
pub data Shape { tag: Text, attributes: Map<Text, Text>, text: Text, group: Text, outline: Text }

pub fn Shape.get(self, name: Str) -> Text { @attributes.get(name) else "" }

pub fn Shape.int(self, name: Str) -> Int { @get(name).to_int() else panic("it's a number") }

pub fn Shape.span(self) -> (Int, Int) { (@int("x"), @int("x") + @int("width")) }

// Returns where a path starts and ends.
pub fn Shape.ends(self) -> ((Int, Int), (Int, Int)) {
  path = @get("d")
  numbers = path.split_in(separators).filter_map(part => part.to_int())
  last = numbers.last_items(2)
  ((numbers[0], numbers[1]), if path.has('H') { (last[1], numbers[1]) } else { (last[0], last[1]) })
}

const separators = ascii_set("MCHL ")

pub fn Shape.y(self) -> Int {
  match @tag[..] {
    "path" => @ends().0.1
    "circle" => @int("cy")
    else => @get("y").to_int() else 0
  }
}

pub fn shapes_in(svg: Str) -> List<Shape> {
  var shapes = List<Shape>(), group = "", outline = ""
  for piece in svg.split('<') {
    (inside, some(text)) = piece.cut('>') else continue
    (tag, rest) = inside.cut(' ')
    quoted = (rest else "").replace("'", "\"")
    parts = quoted.split('"').list()
    var attributes = Map<Text, Text>()
    for at in 1..parts.size by 2 { attributes[parts[at - 1].trim_chars(padding)] = parts[at] }
    match tag {
      "g" | "/g" => {
        group = attributes.get("class") else ""
        outline = attributes.get("stroke") else ""
      }
      "title" => if group.is_empty() { shapes[shapes.size - 1].text = text }
      else => shapes.push(Shape {
        tag,
        attributes,
        text: text.trim().replace("&#39;", "'"),
        group,
        outline,
      })
    }
  }

  shapes
}

const padding = ascii_set(" =")

// Returns each row of text that's printed, without the tooltips.
fn rows_in(shapes: [Shape]) -> List<Shape> { shapes.filter(shape => shape.tag == "text") }

// Returns all that's printed, with a space on either side of each row.
pub fn printed(svg: Str) -> Text { " {rows_in(shapes_in(svg)).map(row => row.text).join(" ")} " }

// Returns the position of the heading over the problems, which are drawn last.
pub fn problems_start(shapes: [Shape]) -> Size {
  shapes.find_where(shape => shape.text == "To sort out") else panic("there's a heading")
}

pub fn problem_rows(shapes: [Shape]) -> List<Shape> {
  rows_in(shapes[problems_start(shapes) + 1..])
}
