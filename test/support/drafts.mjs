// Sheets as the page saves them.
export const panel = (name, place, length, width, count = 1) =>
  ({ name, shape: { panel: { place, length, width, thickness: 18 } }, count })

// Each page is a list of steps, and each step is a list of the parts that it adds to what the step
// before it made. The box has just what the steps use.
export function draftOf(title, pages) {
  const parts = []
  let number = 0
  function stepOf(added) {
    const id = ++number
    const uses = added.map(({ name, shape, count }) => {
      parts.push({ id: parts.length + 1, name, shape, packed: count })
      return { item: { part: parts.length }, count }
    })

    if (id > 1) uses.unshift({ item: { built: id - 1 }, count: 1 })
    return { id, text: `Words of step ${id}.`, makes: `Stage ${id}.`, uses }
  }

  return { title, parts, pages: pages.map((steps, id) => ({ id, steps: steps.map(stepOf) })) }
}

export const cabinetSteps = [
  [panel("Side", "side", 720, 400, 2)],
  [panel("Bottom", "bottom", 764, 400)],
  [panel("Top", "top", 800, 400)],
  [panel("Back", "back", 800, 720)],
  [panel("Shelf", "shelf", 764, 380)],
  [panel("Door", "front", 397, 716, 2)],
]
