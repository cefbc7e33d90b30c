// Reads the ink back from an SVG file or from the page, to compare with the drawing that it's of.
import html { Tag }
import test_tabs { BrowserTab, css }
import ./drawing { Drawing, Print }

// A black line, which shows only inside `clip` if it has one.
pub data Mark { path: Text, width: Int, clip: Text? = none }

pub data Inked { view_box: Text, marks: List<Mark> = [], prints: List<Print> = [] }

const pen = [
  ("fill", "none"), ("stroke", "black"), ("stroke-linecap", "round"), ("stroke-linejoin", "round"),
]

const typeface = [("fill", "black"), ("font-family", "monospace"), ("font-size", "48")]

// What a drawing means. An area's texture and its 1 mm edge both stop at its outline.
pub fn ink_of(page: Drawing) -> Inked {
  var marks = List<Mark>()
  for area in page.areas {
    marks.push(Mark { path: area.fill.path, width: area.fill.width, clip: area.outline })
    marks.push(Mark { path: area.edge, width: 20, clip: area.outline })
  }

  marks.append(page.strokes.map(stroke => Mark { path: stroke.path, width: stroke.width }))
  (left, top) = (page.bounds.left, page.bounds.top)
  view_box = "{left} {top} {page.bounds.right - left} {page.bounds.bottom - top}"
  Inked { view_box, marks, prints: page.prints }
}

// This expects there to be no tag or attribute that it doesn't know, since one could move the ink.
pub fn ink_in_file(file: Str) -> Inked {
  var inked = Inked { view_box: "" }, open = List<Tag>(), clips = Map<Text, Text>()
  for token in html.tokens(file) {
    match token {
      :start(tag) => {
        expect tag.attributes.all(((name, _)) => known_attributes(tag.name).has(name))
        open.push(tag)
        inked.read_tag(open, edit clips)
        if tag.is_self_closing { _ = open.pop() }
      }
      :end(name) => expect open.pop()?.name == name
      :text(text) => if open.last()?.name == "text" {
        inked.prints[inked.prints.size - 1].text.add(text)
      }
      :comment(_) => {}
    }
  }

  inked
}

table known_attributes(tag: Str) -> List<Text> {
  "svg"      => ["xmlns", "width", "height", "viewbox"]
  "rect"     => ["x", "y", "width", "height", "fill"]
  "g"        => pen.map(it => Text(it.0)) + typeface.map(it => Text(it.0)) + ["clip-path"]
  "clippath" => ["id"]
  "path"     => ["d", "stroke-width"]
  "text"     => ["x", "y"]
  "title"    => []
  else       => panic("an unknown tag: {tag}")
}

// Reads the last of the tags that are open.
fn Inked.read_tag(edit self, open: [Tag], edit clips: Map<Text, Text>) {
  match open[open.size - 1].name {
    "svg" => @view_box = inherited(open, "viewbox")
    "rect" => expect inherited(open, "fill") == "white" and @marks.is_empty()
    "path" if open[open.size - 2].name == "clippath" => {
      reference = "url(#{inherited(open, "id")})"
      expect not clips.has(reference)
      clips[reference] = inherited(open, "d")
    }
    "path" => {
      for (name, value) in pen { expect inherited(open, name) == value }
      @marks.push(Mark {
        path: inherited(open, "d"),
        width: number(inherited(open, "stroke-width")),
        clip: clips.get(inherited(open, "clip-path")),
      })
    }
    "text" => {
      for (name, value) in typeface { expect inherited(open, name) == value }
      (left, baseline) = (number(inherited(open, "x")), number(inherited(open, "y")))
      @prints.push(Print { text: "", left, baseline })
    }
    else => {}
  }
}

fn inherited(open: [Tag], name: Str) -> Text {
  for tag in reverse open {
    if tag.get(name) is some(value) { return value }
  }

  ""
}

// `svg` is a selector for one drawing on the page.
pub fn ink_on_page(tab: BrowserTab, svg: Str) -> Inked {
  (lines, type) = ("{svg} g[stroke]", "{svg} g[font-size]")
  for (name, value) in pen { expect attribute(tab, lines, name) == value }
  for (name, value) in typeface { expect attribute(tab, type, name) == value }

  var inked = Inked { view_box: attribute(tab, svg, "viewBox") }
  for i in 1..=tab.count(css("{lines} > g")) {
    group = "{lines} > g:nth-of-type({i})"
    inked.marks.append(marks_under(tab, group, clip_of(tab, group)))
  }

  inked.marks.append(marks_under(tab, lines, none))
  expect tab.count(css("{svg} path")) == inked.marks.size + tab.count(css("{svg} clipPath"))
  for i, text in tab.texts(css("{type} > text")) {
    line = "{type} > text:nth-of-type({i + 1})"
    (left, baseline) = (number(attribute(tab, line, "x")), number(attribute(tab, line, "y")))
    inked.prints.push(Print { text, left, baseline })
  }

  inked
}

// Looking in the whole page, as a browser does, fails if two drawings use the same id.
fn clip_of(tab: BrowserTab, group: Str) -> Text? {
  reference = try tab.attribute(css(group), "clip-path")
  id = try (try reference.strip_prefix("url(#")).strip_suffix(")")
  attribute(tab, "clipPath[id='{id}'] > path", "d")
}

fn marks_under(tab: BrowserTab, parent: Str, clip: Text?) -> List<Mark> {
  var marks = List<Mark>()
  for i in 1..=tab.count(css("{parent} > path")) {
    line = "{parent} > path:nth-of-type({i})"
    width = number(attribute(tab, line, "stroke-width"))
    marks.push(Mark { path: attribute(tab, line, "d"), width, clip })
  }

  marks
}

fn attribute(tab: BrowserTab, selector: Str, name: Str) -> Text {
  tab.attribute(css(selector), name) else panic("{selector} has no {name}")
}

fn number(text: Str) -> Int { text.to_int() else panic("not a number: {text}") }
