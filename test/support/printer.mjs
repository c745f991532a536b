// Serves the built site, and has Chromium print it. A page test can't, as it has no sheets of paper.
import { spawn } from "node:child_process"
import { once } from "node:events"
import { mkdtemp, readFile, rm } from "node:fs/promises"
import { createServer } from "node:http"
import { tmpdir } from "node:os"
import { extname, join } from "node:path"

const types = { ".html": "text/html", ".js": "text/javascript", ".svg": "image/svg+xml" }

async function serve(site) {
  const server = createServer(async (request, response) => {
    const file = join(site, request.url === "/" ? "index.html" : request.url)
    const body = await readFile(file).catch(() => null)
    response.writeHead(body ? 200 : 404, { "content-type": types[extname(file)] ?? "text/plain" })
    response.end(body)
  })

  await once(server.listen(0, "127.0.0.1"), "listening")
  return server
}

// Returns a function that sends one of the DevTools protocol's commands, and gives its result.
function connect(chromium) {
  const waiting = new Map()
  let lastId = 0, unread = ""
  chromium.stdio[4].setEncoding("utf8").on("data", text => {
    const messages = (unread + text).split("\0")
    unread = messages.pop()
    for (const reply of messages.map(it => JSON.parse(it))) waiting.get(reply.id)?.(reply)
  })

  return (method, params, sessionId) => new Promise((resolve, reject) => {
    waiting.set(++lastId, ({ result, error }) => error ? reject(Error(error.message)) : resolve(result))
    chromium.stdio[3].write(JSON.stringify({ id: lastId, method, params, sessionId }) + "\0")
  })
}

export async function startPrinter(site) {
  const server = await serve(site)
  const address = `http://127.0.0.1:${server.address().port}`
  const profile = await mkdtemp(join(tmpdir(), "flatpack-"))
  const flags = ["--headless", "--remote-debugging-pipe", `--user-data-dir=${profile}`]
  if (process.getuid() === 0) flags.push("--no-sandbox")  // It won't start as root with one.
  const chromium = spawn(process.env.CHROME_PATH ?? "chromium", flags, {
    stdio: ["ignore", "ignore", "ignore", "pipe", "pipe"],
  })

  const toBrowser = connect(chromium)
  const { targetId } = await toBrowser("Target.createTarget", { url: "about:blank" })
  const { sessionId } = await toBrowser("Target.attachToTarget", { targetId, flatten: true })
  const send = (method, params) => toBrowser(method, params, sessionId)

  async function evaluate(expression) {
    const { result, exceptionDetails } =
      await send("Runtime.evaluate", { expression, awaitPromise: true, returnByValue: true })
    if (exceptionDetails) throw Error(result.description)
    return result.value
  }

  async function visit(path, selector) {
    await send("Page.navigate", { url: address + path })
    await evaluate(`new Promise(function look(done) {
      document.querySelector("${selector}") ? done() : setTimeout(look, 20, done)
    })`)
  }

  return {
    evaluate,
    // With no draft, the page opens on its example.
    async open(draft) {
      await visit("/icon.svg", "svg")
      await send("Storage.clearDataForOrigin", { origin: address, storageTypes: "all" })
      if (draft) await evaluate(`localStorage.sheet = ${JSON.stringify(JSON.stringify(draft))}`)
      await visit("/", ".paper")
    },
    // Waits for the page to be drawn again.
    click: selector => evaluate(`new Promise(drawn => {
      document.querySelector("${selector}").click()
      requestAnimationFrame(() => setTimeout(drawn))
    })`),
    // This is the browser's own Print, and gives a PDF.
    async print() {
      const { data } = await send("Page.printToPDF", { preferCSSPageSize: true })
      return Buffer.from(data, "base64")
    },
    // In millimeters, as they'd be printed on paper that had no breaks.
    async heightsOf(selector) {
      await send("Emulation.setEmulatedMedia", { media: "print" })
      const pixels = await evaluate(`[...document.querySelectorAll("${selector}")].map(it => it.offsetHeight)`)
      await send("Emulation.setEmulatedMedia", { media: "" })
      return pixels.map(height => height * 25.4 / 96)
    },
    async stop() {
      toBrowser("Browser.close")
      await once(chromium, "close")
      server.close()
      await rm(profile, { recursive: true, maxRetries: 5 })
    },
  }
}
