// People keep links, so each has to go on weaving the same cloth. If a fingerprint changes, so has
// somebody's cloth, so mend the code. A new look needs a new word in the link, which old links
// don't have.
import codec
import sha256
import test_tabs
import ./design { Design }
import ./helpers { export, open_at, thread }
import ./link
import ./svg_reader { Painted, read_picture }
import ./tile { tile_svg }

// It's in parts, so that a failure says what has changed. `layering` is the order of painting.
data Fingerprint { thread: Text, dyes: Text, fillings: Text, layering: Text, ground: Text }

// `gorge` is the thread that hangs on the page at the end.
data Saved { link: Text, cloth: Fingerprint, gorge: Text }

// Between them they have each palette and length of repeat, the sliders' ends, and many ties.
const saved_links: List<Saved> = [
  Saved {
    link: "ama.10.18-kofi.14.12.lob-bisi.16.8-tunde.10.16.lob-nia.12.20-sefu.16.4-2-market",
    cloth: Fingerprint {
      thread: "0c637fa9",
      dyes: "c2ab74d0",
      fillings: "4b99517d",
      layering: "a67b8431",
      ground: "366edc35",
    },
    gorge: "3f9e9a38",
  },
  Saved {
    link: "ama.13.7.lob-tunde.19.22-nia.11.15-kofi.17.0-bisi.15.19.lob-sefu.18.11-3-harmattan",
    cloth: Fingerprint {
      thread: "114d7cb4",
      dyes: "f4d7638f",
      fillings: "d242b0f7",
      layering: "bf7aa88d",
      ground: "7c8b87c4",
    },
    gorge: "fe5c24ff",
  },
  Saved {
    link: "ama.20.24-sefu.10.24.lob-bisi.20.1.lob-tunde.20.24.lob-nia.10.0-kofi.20.24-4-hibiscus",
    cloth: Fingerprint {
      thread: "09a94bda",
      dyes: "5559b00f",
      fillings: "ffa50859",
      layering: "13c57681",
      ground: "8f78e921",
    },
    gorge: "a8a774da",
  },
  Saved {
    link: "ama.10.14-kofi.10.14.lob-nia.10.14-sefu.10.14.lob-bisi.10.14-tunde.10.14.lob-2-vat",
    cloth: Fingerprint {
      thread: "619c1e6a",
      dyes: "69856400",
      fillings: "a8685ef9",
      layering: "7aaa3bfa",
      ground: "dd995e01",
    },
    gorge: "2af972d9",
  },
  Saved {
    link: "ama.10.18-kofi.14.12.lob-bisi.16.8-tunde.10.16.lob-nia.12.20-sefu.16.4-3"
      + "-222a80.0b5d3b.3049b8.f2247f.7fd6c2.f6cf6e.25101c.f3e7cd-veins.plain.iris",
    cloth: Fingerprint {
      thread: "e37a3592",
      dyes: "cbc570aa",
      fillings: "cc6690ab",
      layering: "1f9f6fa1",
      ground: "637704ae",
    },
    gorge: "68eb6f53",
  },
  Saved {
    link: "ama.10.18-kofi.14.12.lob-bisi.16.8-tunde.10.16.lob-nia.12.20-sefu.16.4-3"
      + "-5.27245f.e9a114.a3341b.f6d995.5e1d2d.ee7622.25101c.25101c",
    cloth: Fingerprint {
      thread: "b6124986",
      dyes: "5596222a",
      fillings: "5745b526",
      layering: "2a5bdba6",
      ground: "7c8b87c4",
    },
    gorge: "68eb6f53",
  },
]

fn digest(text: Str) -> Text { codec.hex(sha256.sha256(text)[..4]) }

fn lines(paths: [Painted]) -> List<Text> {
  paths.map(it => "{it.place.x} {it.place.y} {it.path} {it.fill} {it.stroke} {it.width}")
}

fn digest_in_order(paths: [Painted]) -> Text { digest(lines(paths).join("\n")) }

fn digest_in_any_order(paths: [Painted]) -> Text { digest(lines(paths).sorted().join("\n")) }

// This goes by what a file paints, so its markup is free to change.
fn fingerprint(file: Str) -> Fingerprint {
  picture = read_picture(file)
  (ground, thread_at) = (picture.ground, picture.paths.size - 2)
  printed = picture.paths[..thread_at]
  squares = (ground.dots + [ground.cell]).map(it => "{it.left} {it.top} {it.right} {it.bottom}")
  Fingerprint {
    thread: digest_in_order(picture.paths[thread_at..]),
    dyes: digest_in_any_order(printed.filter(it => it.path.ends_with("Z"))),
    fillings: digest_in_any_order(printed.filter(it => not it.path.ends_with("Z"))),
    layering: digest_in_order(printed),
    ground: digest("{ground.color} {ground.dot_color} {squares.join(" ")}"),
  }
}

fn Saved.design(self) -> Design { link.decode(@link) else panic("{@link} is no longer read") }

test "a saved link weaves the cloth that it always has" {
  saved = saved_links[each(0..saved_links.size)]
  expect fingerprint(tile_svg(saved.design(), :strip)) == saved.cloth
}

// The page runs as JavaScript, whose sines and rounding aren't those of the test above.
test "it does on the page too" with test_tabs {
  saved = saved_links[each(0..saved_links.size)]
  tab = open_at(72, address: "/?cloth={saved.link}")
  expect fingerprint(export(tab)) == saved.cloth
  expect digest(thread(tab)) == saved.gorge
}

test "a bookmark that was made before any change still has the first cloth" with test_tabs {
  expect fingerprint(export(open_at(0))) == saved_links[0].cloth
}
