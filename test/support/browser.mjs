// Serves the built site on the loopback address, and opens it in Chromium.
import { spawn, spawnSync } from "node:child_process"
import { mkdtempSync, readFileSync, rmSync, writeFileSync } from "node:fs"
import { createServer } from "node:http"
import { tmpdir } from "node:os"
import { extname, join } from "node:path"

const types = { ".html": "text/html", ".js": "text/javascript", ".svg": "image/svg+xml" }

function serve(folder) {
  const server = createServer((request, response) => {
    const { pathname } = new URL(request.url, "http://site")
    const file = join(folder, pathname === "/" ? "index.html" : pathname)
    try {
      const body = readFileSync(file)
      response.writeHead(200, { "content-type": types[extname(file)] ?? "text/plain" }).end(body)
    } catch {
      response.writeHead(404).end()
    }
  })
  return new Promise(done => server.listen(0, "127.0.0.1", () => done(server)))
}

function findChromium() {
  const { CHROME, CHROME_PATH } = process.env
  const names = [CHROME, CHROME_PATH, "chromium", "chromium-browser", "google-chrome"]
  return names.find(name => name && spawnSync(name, ["--version"]).status === 0)
}

// Gives a function that sends a command of the DevTools protocol, and waits for its answer.
function connect(chromium) {
  const waiting = new Map()
  let lastId = 0, unread = ""
  chromium.stdio[4].setEncoding("utf8").on("data", text => {
    const messages = (unread + text).split("\0")
    unread = messages.pop()
    for (const message of messages.map(it => JSON.parse(it))) waiting.get(message.id)?.(message)
  })
  return (method, params = {}, sessionId) => new Promise((done, fail) => {
    const id = ++lastId
    waiting.set(id, ({ result, error }) => error ? fail(Error(error.message)) : done(result))
    chromium.stdio[3].write(JSON.stringify({ id, method, params, sessionId }) + "\0")
  })
}

// Calls `steps` with a function that opens a tab with storage of its own. In a tab, `send` takes a
// DevTools command, `run` calls a function in the page, and `until` does so until it gives true.
export async function withBrowser(steps) {
  const program = findChromium()
  if (!program) return writeFileSync(process.env.SKIP_FILE, "Chromium wasn't found.")
  const server = await serve(process.env.SITE)
  const profile = mkdtempSync(join(tmpdir(), "profile-"))

  // Chromium's own sandbox can't start for root.
  const flags = ["--headless", "--remote-debugging-pipe", `--user-data-dir=${profile}`]
  if (process.getuid() === 0) flags.push("--no-sandbox")
  const chromium = spawn(program, flags, { stdio: ["ignore", "ignore", "ignore", "pipe", "pipe"] })
  const ended = new Promise(done => chromium.on("exit", done))
  const command = connect(chromium)

  async function openTab(prepare) {
    const { browserContextId } = await command("Target.createBrowserContext")
    const { targetId } = await command("Target.createTarget", { url: "about:blank", browserContextId })
    const { sessionId } = await command("Target.attachToTarget", { targetId, flatten: true })
    const send = (method, params) => command(method, params, sessionId)

    async function run(code, ...values) {
      const expression = `(${code})(...${JSON.stringify(values)})`
      const answer = await send("Runtime.evaluate", { expression, awaitPromise: true, returnByValue: true })
      if (answer.exceptionDetails) throw Error(answer.result.description)
      return answer.result.value
    }

    async function until(code, ...values) {
      for (let tries = 0; tries < 600; tries++) {
        if (await run(code, ...values)) return
        await new Promise(done => setTimeout(done, 50))
      }
      throw Error(`This never came true: ${code} ${values}`)
    }

    await prepare(send)
    await send("Page.navigate", { url: `http://127.0.0.1:${server.address().port}/` })
    await until(() => document.querySelector("#next-word") !== null)
    return { send, run, until }
  }

  try {
    await steps(openTab)
  } finally {
    command("Browser.close")
    await ended
    server.close()
    rmSync(profile, { recursive: true, force: true, maxRetries: 5 })
  }
}
