// Serves the built site on the loopback address, and opens it in Chromium.
import { spawn } from "node:child_process"
import { once } from "node:events"
import { mkdtemp, readFile, rm } from "node:fs/promises"
import { createServer } from "node:http"
import { tmpdir } from "node:os"
import { extname, join } from "node:path"

const contentTypes = {
  ".html": "text/html", ".js": "text/javascript", ".css": "text/css", ".svg": "image/svg+xml",
}

async function serve(site) {
  const server = createServer(async (request, response) => {
    const { pathname } = new URL(request.url, "http://127.0.0.1")
    const file = join(site, pathname === "/" ? "index.html" : pathname)
    const body = await readFile(file).catch(() => null)
    response.writeHead(body ? 200 : 404, { "content-type": contentTypes[extname(file)] ?? "text/plain" })
    response.end(body)
  })

  await once(server.listen(0, "127.0.0.1"), "listening")
  return server
}

// Returns a function that sends a command of the DevTools protocol, and waits for its result.
function connect(chromium) {
  const waiting = new Map()
  let unread = "", lastId = 0
  chromium.stdio[4].setEncoding("utf8").on("data", text => {
    const messages = (unread + text).split("\0")
    unread = messages.pop()
    for (const message of messages.map(message => JSON.parse(message))) waiting.get(message.id)?.(message)
  })

  return (method, params, sessionId) => new Promise((resolve, reject) => {
    setTimeout(reject, 120_000, Error(`Chromium never answered ${method}`)).unref()
    waiting.set(++lastId, ({ result, error }) => error ? reject(Error(error.message)) : resolve(result))
    chromium.stdio[3].write(JSON.stringify({ id: lastId, method, params, sessionId }) + "\0")
  })
}

// Calls `work` with `open(address, preparations)`, which opens a page in a browser that has nothing
// saved, and runs those functions there before the page's own script. That page's `run(f, ...args)`
// calls f in it, and its `send(method, params)` sends it a command of the DevTools protocol.
export async function withChromium(site, work) {
  const server = await serve(site)
  const profile = await mkdtemp(join(tmpdir(), "long-way-home-"))
  const flags = ["--headless", "--remote-debugging-pipe", `--user-data-dir=${profile}`]
  if (process.getuid?.() === 0) flags.push("--no-sandbox")  // Chromium has none for root.
  const chromium = spawn(process.env.CHROME_PATH ?? process.env.CHROME ?? "chromium", flags, {
    stdio: ["ignore", "ignore", "ignore", "pipe", "pipe"],
  })
  const send = connect(chromium)

  async function open(address, preparations) {
    const { browserContextId } = await send("Target.createBrowserContext")
    const { targetId } = await send("Target.createTarget", { url: "about:blank", browserContextId })
    const { sessionId } = await send("Target.attachToTarget", { targetId, flatten: true })
    await send("Page.enable", {}, sessionId)
    const source = preparations.map(prepare => `(${prepare})()`).join(";")
    await send("Page.addScriptToEvaluateOnNewDocument", { source }, sessionId)
    await send("Page.navigate", { url: `http://127.0.0.1:${server.address().port}${address}` }, sessionId)
    async function run(f, ...args) {
      const expression = `(${f})(...${JSON.stringify(args)})`
      const { result, exceptionDetails } =
        await send("Runtime.evaluate", { expression, awaitPromise: true, returnByValue: true }, sessionId)
      if (exceptionDetails) throw Error(exceptionDetails.exception.description)
      return result.value
    }

    return { run, send: (method, params) => send(method, params, sessionId) }
  }

  try {
    await work(open)
  } finally {
    chromium.kill()
    setTimeout(() => chromium.kill("SIGKILL"), 5000).unref()
    await once(chromium, "exit")
    server.close()
    await rm(profile, { recursive: true, force: true, maxRetries: 5 })
  }
}
