import ../rules/picture { Caption, Picture }
import ./layers { Layer, Sketch }

pub fn paint() -> Picture {
  caption = Caption {
    title: "Girl with a Pearl Earring",
    artist: "Johannes Vermeer, about 1665",
    introduction: "A girl looks at us over her shoulder. The darkness behind her is left smooth.",
  }

  var made = layers.paint(:portrait, caption, [face, scarf, jacket, turban, pearl])
  for sketch in [eyes, nose, lips] { layers.draw(edit made, sketch) }
  made
}

const face = Layer {
  name: "Face and neck",
  color: 0xf0cfa8,
  story: "Her head is turned toward us, and her lips are slightly parted.",
  stop: 1,
  shapes: ["26,36 21,52 22,70 28,88 36,98 48,96* 48,112* 76,106* 76,84 76,56 52,30"],
}

const turban = Layer {
  name: "Blue turban",
  color: 0x35589c,
  story: "A band of ultramarine cloth hides all her hair.",
  stop: 2,
  shapes: ["22,42* 27,26 44,17 64,24 79,44 83,62 77,72* 65,63 52,47 36,39"],
}

const scarf = Layer {
  name: "Yellow scarf",
  color: 0xe2c56b,
  story: "It's knotted on top of her head, and falls straight down behind her.",
  stop: 3,
  shapes: ["44,20* 54,7 74,6 90,18 98,48 104,80 107,104* 88,110* 85,80 80,52*"],
}

const pearl = Layer {
  name: "The pearl",
  color: 0xc9d0d6,
  story: "It hangs in the shadow of her neck, and catches the light.",
  stop: 4,
  shapes: ["64,80 69,80 69,85 64,85"],
}

const jacket = Layer {
  name: "Jacket",
  color: 0x96702f,
  story: "Her shoulder points toward us, in heavy yellow-brown cloth.",
  stop: 5,
  shapes: ["48,110* 62,106 76,100* 86,116 96,136 101,160* 20,160* 24,138 34,121"],
}

const eyes = Sketch {
  name: "Eyes",
  story: "They're wide open, and look straight at us.",
  strokes: ["30,56", "44,56"],
}

const nose = Sketch {
  name: "Nose",
  story: "The line runs down its bridge, and turns under its tip.",
  strokes: ["37,65 34,73 39,73"],
}

const lips = Sketch {
  name: "Lips",
  story: "There's a line for each, as if she were about to speak.",
  strokes: ["34,80 46,80", "36,84 37.5,85.5 39,86.2 42,86.2 43.5,85.5 44,84"],
}
