// Serves the built site on the loopback address, and runs code in it through Chromium's debugger.
import { spawn, spawnSync } from "node:child_process"
import { EventEmitter, once } from "node:events"
import { mkdtemp, readFile, rm } from "node:fs/promises"
import { createServer } from "node:http"
import { tmpdir } from "node:os"
import { extname, join } from "node:path"

const contentTypes = { ".html": "text/html", ".js": "text/javascript", ".css": "text/css" }

async function serve(folder) {
  const server = createServer(async (request, response) => {
    const { pathname } = new URL(request.url, "http://127.0.0.1")
    const file = join(folder, pathname == "/" ? "index.html" : pathname)
    const body = await readFile(file).catch(() => null)
    response.writeHead(body ? 200 : 404, { "content-type": contentTypes[extname(file)] ?? "" })
    response.end(body)
  })
  await once(server.listen(0, "127.0.0.1"), "listening")
  return server
}

function launch(profile) {
  const { CHROME, CHROME_PATH, STET_NO_BROWSER_SANDBOX } = process.env
  const program = [CHROME, CHROME_PATH, "chromium", "chromium-browser", "google-chrome"]
    .find(name => name && spawnSync(name, ["--version"]).status == 0)
  if (!program) throw new Error("Chromium wasn't found. Put it on the PATH, or set CHROME_PATH.")
  const flags = ["--headless", "--remote-debugging-pipe", "--disable-background-networking"]
  if (STET_NO_BROWSER_SANDBOX == "1") flags.push("--no-sandbox")
  return spawn(program, [...flags, `--user-data-dir=${profile}`], {
    stdio: ["ignore", "ignore", "ignore", "pipe", "pipe"],
  })
}

// Each message is JSON that ends with a zero byte. A reply has an id, and an event has a method.
function connect(child) {
  const messages = new EventEmitter()
  let unread = "", lastId = 0
  child.stdio[4].setEncoding("utf8").on("data", chunk => {
    const pieces = chunk.split("\0")
    pieces[0] = unread + pieces[0]
    unread = pieces.pop()
    for (const message of pieces.map(piece => JSON.parse(piece))) {
      messages.emit(String(message.id ?? message.method), message)
    }
  })

  async function send(method, params, sessionId) {
    child.stdio[3].write(JSON.stringify({ id: ++lastId, method, params, sessionId }) + "\0")
    const [{ result, error }] = await once(messages, String(lastId))
    const failure = error?.message ?? result.exceptionDetails?.exception.description
    if (failure) throw new Error(`${method}: ${failure}`)
    return result
  }

  return { send, messages }
}

function failEarly(code) {
  console.error(`Chromium ended early, with code ${code}.`)
  process.exit(1)
}

export async function openChromium(site) {
  const profile = await mkdtemp(join(tmpdir(), "studio-"))
  const child = launch(profile)
  child.on("exit", failEarly)
  const server = await serve(site)
  const { send, messages } = connect(child)
  return {
    // Loads the page in a new tab that has run `prelude` first, and gives the expression's value.
    async evaluate(prelude, expression) {
      const { targetId } = await send("Target.createTarget", { url: "about:blank" })
      const { sessionId } = await send("Target.attachToTarget", { targetId, flatten: true })
      await send("Page.enable", {}, sessionId)
      await send("Page.addScriptToEvaluateOnNewDocument", { source: prelude }, sessionId)
      const loaded = once(messages, "Page.loadEventFired")
      await send("Page.navigate", { url: `http://127.0.0.1:${server.address().port}/` }, sessionId)
      await loaded
      const request = { expression, awaitPromise: true, returnByValue: true }
      const { result } = await send("Runtime.evaluate", request, sessionId)
      await send("Target.closeTarget", { targetId })
      return result.value
    },

    async close() {
      server.close()
      child.off("exit", failEarly)
      send("Browser.close")
      await once(child, "exit")
      await rm(profile, { recursive: true, force: true, maxRetries: 10 })
    },
  }
}
