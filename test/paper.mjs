#!/usr/bin/env node
// Prints the built site to PDFs, and reads back what's on each sheet of paper.
import assert from "node:assert/strict"
import { after, test } from "node:test"
import { cabinetSteps, draftOf, drawnDraft } from "./support/drafts.mjs"
import { readSheets } from "./support/pdf.mjs"
import { startPrinter } from "./support/printer.mjs"

const printer = await startPrinter(process.env.SITE)
after(() => printer.stop())

// Everything in the last 16 mm of a sheet is its foot, which has the number in its last 36 mm.
const footDepth = 281, numberLeft = 174

async function printed() {
  const textOf = runs => runs.map(run => run.text).join("")
  return readSheets(await printer.print()).map(({ width, height, runs }) => {
    assert.deepEqual([width, height].map(Math.round), [210, 297])
    const foot = runs.filter(run => run.depth > footDepth)
    return {
      body: textOf(runs.filter(run => run.depth <= footDepth)),
      title: textOf(foot.filter(run => run.left < numberLeft)),
      number: textOf(foot.filter(run => run.left >= numberLeft)),
    }
  })
}

const numbersIn = (sheet, pattern) => [...sheet.body.matchAll(pattern)].map(it => Number(it[1]))

// A step begins with its words, and ends with the name of what it makes.
const begunOn = sheet => numbersIn(sheet, /Words of step (\d+)\./g)
const endedOn = sheet => numbersIn(sheet, /(?:Makes 1 × |Finished: )Stage (\d+)\./g)
const shown = selector => printer.evaluate(`document.querySelector("${selector}").innerText`)

test("a page that's too full runs on, and each sheet has the title and its own number", async () => {
  await printer.open(draftOf("Cabinet", [cabinetSteps]))
  assert.equal(await shown(".checks h2"), "Ready to print")
  const sheets = await printed()
  assert.deepEqual(sheets.map(sheet => sheet.number), ["1 / 3", "2 / 3", "3 / 3"])
  assert.deepEqual(sheets.map(sheet => sheet.title), ["Cabinet", "Cabinet", "Cabinet"])
  assert.deepEqual(sheets.map(begunOn), [[], [1, 2, 3], [4, 5, 6]])
  assert.deepEqual(sheets.map(endedOn), [[], [1, 2, 3], [4, 5, 6]])
})

test("a page with no steps stays on the screen, and is neither printed nor counted", async () => {
  const pages = [[0, 2], [2, 2], [2, 4], [4, 6]].map(range => cabinetSteps.slice(...range))
  await printer.open(draftOf("Cabinet", pages))
  assert.equal(await shown(".checks h2"), "Ready to print")
  assert.equal(await shown("#leaf-1 .empty-page p"), "This page is empty. Drop a step block on it.")
  const sheets = await printed()
  assert.deepEqual(sheets.map(sheet => sheet.number), ["1 / 4", "2 / 4", "3 / 4", "4 / 4"])
  assert.deepEqual(sheets.map(begunOn), [[], [1, 2], [3, 4], [5, 6]])
})

// A real dialog lays out the sheets before any more of the page's code can run.
test("the foot has its title by the time that the page's own Print opens the dialog", async () => {
  await printer.open(draftOf("Cabinet", [cabinetSteps]))
  const title = await printer.evaluate(`new Promise(opened => {
    window.print = () => opened(document.documentElement.style.getPropertyValue("--title"))
    document.querySelector(".toolbar .primary").click()
  })`)
  assert.equal(title, '"Cabinet"')
})

// A line that wraps loses its last space.
const unspaced = text => text.replaceAll(" ", "")

test("spares are printed with the inventory, and need no report in front", async () => {
  const draft = draftOf("Cabinet", [[[{ name: "Knob", shape: { fitting: "knob" }, count: 4 }]]])
  Object.assign(draft.parts[0], { packed: 6, kept: 2 })
  await printer.open(draft)
  const sheets = await printed()
  const told = sheets.map(sheet => unspaced(sheet.body).match(/(4×|4pieces,)?\+\d+spare/g))
  assert.deepEqual(told, [["4pieces,+2spare", "4×+2spare"], null])
})

const allShown = selector =>
  printer.evaluate(`[...document.querySelectorAll("${selector}")].map(it => it.textContent)`)
const charactersOf = text => [...unspaced(text)].sort().join("")

test("the example has the same four sheets with its pictures left out, less their balloons", async () => {
  await printer.open()
  await printer.click(".checks button")  // This removes the wall brackets.
  const [words, drawn] = [await allShown(".step-text"), await printed()]
  const balloons = [[]]
  for (const at of [0, 1, 2]) balloons.push(await allShown(`#leaf-${at} .balloon`))
  assert.deepEqual(balloons.map(marks => marks.length > 0), [false, true, true, true])

  for (let number = 1; number <= 6; number++) {
    await printer.click(`#stop-${number}`)
    await printer.click(".inspector [type=checkbox]")
  }

  const bare = await printed()
  const stepsOn = sheet =>
    words.flatMap((text, at) => unspaced(sheet.body).includes(unspaced(text)) ? [at + 1] : [])
  for (const sheets of [drawn, bare]) {
    assert.deepEqual(sheets.map(sheet => sheet.number), ["1 / 4", "2 / 4", "3 / 4", "4 / 4"])
    assert.deepEqual(sheets.map(stepsOn), [[], [1, 2], [3, 4], [5, 6]])
    assert.match(sheets[3].body, /Finished: Cabinet/)
  }

  assert.deepEqual(
    bare.map((sheet, at) => charactersOf(sheet.body + balloons[at].join(""))),
    drawn.map(sheet => charactersOf(sheet.body)),
  )
})

// A sheet has this much room between its top margin and its foot.
const room = 270.4

async function expectStepsWhole(draft, sheets) {
  const heights = await printer.heightsOf(".step")
  for (const step of draft.pages.flatMap(page => page.steps)) {
    if (heights[step.id - 1] > room) continue
    const sheet = sheets.find(it => begunOn(it).includes(step.id))
    const callout = draft.parts.filter(part => step.uses.some(use => use.item.part === part.id))
    for (const words of [...callout.map(part => part.name), step.makes, step.caution]) {
      assert.ok(sheet.body.includes(words), `step ${step.id} is cut before "${words}"`)
    }
  }
}

for (let seed = 1; seed <= 18; seed++) {
  test(`each step is printed once, whole and in order, on sheets numbered with no gap (${seed})`, async () => {
    const draft = drawnDraft(seed)
    await printer.open(draft)
    const sheets = await printed()
    for (const [at, sheet] of sheets.entries()) {
      assert.equal(sheet.number, `${at + 1} / ${sheets.length}`)
      assert.equal(unspaced(sheet.title), unspaced(draft.title))
      assert.notEqual(sheet.body, "", `sheet ${at + 1} is blank`)
    }

    const numbers = draft.pages.flatMap(page => page.steps).map(step => step.id)
    assert.deepEqual(sheets.flatMap(begunOn), numbers)
    assert.deepEqual(sheets.flatMap(endedOn), numbers)
    for (const { steps: [first] } of draft.pages) {
      if (first) assert.ok(sheets.some(sheet => begunOn(sheet)[0] === first.id), "a page starts a sheet")
    }

    await expectStepsWhole(draft, sheets)
  })
}
