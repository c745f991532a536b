// Reads the words from a PDF. It knows only as much of the format as Chromium writes.
import { inflateSync } from "node:zlib"

const millimeters = points => points * 25.4 / 72

// Returns each sheet's size, and its runs of text, each with where it starts, from the top left.
export function readSheets(pdf) {
  const objects = new Map()
  for (const [, id, body] of pdf.toString("latin1").matchAll(/^(\d+) 0 obj\n(.*?)\nendobj/gms)) {
    objects.set(id, body)
  }

  const linked = (body, key) => objects.get(body.match(`/${key} (\\d+) 0 R`)[1])
  return [...objects.values()].filter(body => /^<<\/Type \/Page\b/.test(body)).map(page => {
    const [width, height] = page.match(/MediaBox \[0 0 (\S+) (\S+)\]/).slice(1).map(millimeters)
    const font = name => charactersOf(inflate(linked(linked(page, name), "ToUnicode")))
    const runs = runsOf(inflate(linked(page, "Contents")), font)
      .map(({ text, x, y }) => ({ text, left: millimeters(x), depth: height - millimeters(y) }))
    return { width, height, runs }
  })
}

function inflate(body) {
  return inflateSync(Buffer.from(body.slice(body.indexOf("stream\n") + 7), "latin1")).toString("latin1")
}

// A font's text for each of its glyphs' numbers.
function charactersOf(table) {
  const characters = new Map()
  for (const [, first, last, hex] of table.matchAll(/^<(\w+)> (?:<(\w+)> )?<(\w{4,})>$/gm)) {
    const [from, to] = [first, last ?? first].map(it => parseInt(it, 16))
    const units = hex.match(/..../g).map(it => parseInt(it, 16))
    for (let glyph = from; glyph <= to; glyph++) {
      characters.set(glyph, String.fromCharCode(...units.with(-1, units.at(-1) + glyph - from)))
    }
  }

  return characters
}

// Nothing on the paper is turned, so a transform is just a scale and a shift on each axis.
function within(outer, [xScale, , , yScale, x, y]) {
  return {
    xScale: outer.xScale * xScale, x: outer.x + outer.xScale * x,
    yScale: outer.yScale * yScale, y: outer.y + outer.yScale * y,
  }
}

function runsOf(content, font) {
  const runs = [], saved = []
  let transform = { xScale: 1, x: 0, yScale: 1, y: 0 }, characters
  for (const line of content.split("\n")) {
    const words = line.split(" ")
    switch (words.at(-1)) {
      case "q": saved.push(transform); break
      case "Q": transform = saved.pop(); break
      case "cm": transform = within(transform, words); break
      case "Tf": characters = font(words[0].slice(1)); break
      case "Tm": runs.push({ text: "", ...within(transform, words) }); break
      case "Tj":
        for (const glyph of words.at(-2).match(/\w{2,4}/g)) {
          runs.at(-1).text += characters.get(parseInt(glyph, 16)) ?? ""
        }
    }
  }

  return runs
}
