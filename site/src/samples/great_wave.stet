import ../rules/picture { Caption, Picture }
import ./layers { Layer }

pub fn paint() -> Picture {
  caption = Caption {
    title: "The Great Wave",
    artist: "Katsushika Hokusai, about 1831",
    introduction: "A huge wave is about to break over a fishing boat, with Mount Fuji far away behind it.",
  }

  layers.paint(:landscape, caption, [sky, fuji, wave, foam, swell, boat])
}

const wave = Layer {
  name: "The wave",
  color: 0x1f4068,
  story: "Follow it up from the left edge. It rears to nearly the full height of the picture.",
  stop: 1,
  shapes: [
    "0,52* 14,44 28,26 46,15 66,20 72,36 58,38 54,54 64,74 88,84 116,86 138,73 160,50* 160,112* 0,112*",
  ],
}

const foam = Layer {
  name: "Foam",
  color: 0xfbfaf4,
  story: "The crest curls over to the right and breaks into claws.",
  stop: 2,
  shapes: [
    "0,44* 12,36 24,18 44,5 68,6 86,16 97,30 97,42* 88,31* 87,41 82,50* 77,36* 72,43 64,46* 62,32 52,23 40,26 28,40 16,53 0,57*",
    "101,34 105,34 105,38 101,38",
    "96,47 100,47 100,51 96,51",
    "105,44 109,44 109,48 105,48",
  ],
}

const fuji = Layer {
  name: "Mount Fuji",
  color: 0x7d8aa5,
  story: "Japan's highest mountain looks tiny in the hollow of the wave.",
  stop: 3,
  shapes: ["82,88* 96,76 104,62* 110,62* 118,76 134,88*"],
}

const boat = Layer {
  name: "Fishing boat",
  color: 0xd99a4e,
  story: "It's long and narrow, and slides down into the trough with its rowers crouched low.",
  stop: 4,
  shapes: ["84,91 90,90 110,96 132,90 146,77 153,77 152,87 142,99 122,107 98,106 86,99"],
}

const swell = Layer {
  name: "Near swell",
  color: 0x86b3c9,
  story: "A smaller wave in front has the same peaked shape as the mountain.",
  stop: 5,
  shapes: ["0,96* 14,92 26,82 33,72* 42,88 53,102 61,107 62,112* 0,112*"],
}

const sky = Layer {
  name: "Sky",
  color: 0xead9b4,
  story: "It's pale and still, in the light of early morning.",
  stop: 6,
  shapes: ["0,0* 160,0* 160,112* 0,112*"],
}
