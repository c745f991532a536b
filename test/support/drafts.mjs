// Sheets as the page saves them.
export const panel = (name, place, length, width, count = 1) =>
  ({ name, shape: { panel: { place, length, width, thickness: 18 } }, count })

// Each page is a list of steps, and each step is a list of the parts that it adds to what the step
// before it made. The box has just what the steps use.
export function draftOf(title, pages) {
  const parts = []
  let number = 0
  function stepOf(added) {
    const id = ++number
    const uses = added.map(({ name, shape, count }) => {
      parts.push({ id: parts.length + 1, name, shape, packed: count })
      return { item: { part: parts.length }, count }
    })

    if (id > 1) uses.unshift({ item: { built: id - 1 }, count: 1 })
    return { id, text: `Words of step ${id}.`, makes: `Stage ${id}.`, uses }
  }

  return { title, parts, pages: pages.map((steps, id) => ({ id, steps: steps.map(stepOf) })) }
}

export const cabinetSteps = [
  [panel("Side", "side", 720, 400, 2)],
  [panel("Bottom", "bottom", 764, 400)],
  [panel("Top", "top", 800, 400)],
  [panel("Back", "back", 800, 720)],
  [panel("Shelf", "shelf", 764, 380)],
  [panel("Door", "front", 397, 716, 2)],
]

const titles = [
  "Wardrobe",
  `3" \\ "Tall" }; <b> 'Bjørk' counter(page)`,
  "A wardrobe with a very long name, ".repeat(7) + "in oak",
]

// Pages are empty, or have up to 7 steps. A few steps have a callout that's taller than a sheet, and
// those come with an inventory that's too full. Every other draft has a loose end.
export function drawnDraft(seed) {
  let state = seed * 7919
  const oneOf = (...choices) => choices[(state = state * 48271 % 2147483647) % choices.length]
  const several = (count, make) => Array.from({ length: count }, make)
  let parts = 0
  const shelf = () => panel(`Shelf ${++parts}.`, "shelf", 764, 380)
  const step = () => several(oneOf(1, 1, 2, 3, 5, 8, 12, 16, 24, 30), shelf)
  const pages = several(oneOf(1, 3, 4), () => several(oneOf(0, 0, 1, 2, 3, 4, 7), step))
  const draft = draftOf(titles[seed % titles.length], pages)
  for (const it of draft.pages.flatMap(page => page.steps)) it.caution = oneOf("", `Care in ${it.id}.`)
  if (seed % 2) draft.parts.push({ id: 0, name: "Spare", shape: { fitting: "knob" }, packed: 1 })
  return draft
}
