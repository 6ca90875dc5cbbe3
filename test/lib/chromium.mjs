// Opens the built site in Chromium, for what a page test can't see.
import { spawn } from "node:child_process"
import { once } from "node:events"
import { mkdtempSync, readFile, rmSync } from "node:fs"
import { createServer } from "node:http"
import { tmpdir } from "node:os"
import { extname, join } from "node:path"
import { setTimeout as sleep } from "node:timers/promises"

const types = { ".html": "text/html", ".js": "text/javascript", ".css": "text/css" }

function serve(request, response) {
  const path = request.url === "/" ? "index.html" : request.url
  readFile(join(process.env.SITE, path), (error, body) => {
    response.writeHead(error ? 404 : 200, { "content-type": types[extname(path)] ?? "text/plain" })
    response.end(body)
  })
}

// Gives `use` a function that runs another in the page, with arguments, and returns its result.
export async function withPage(use) {
  const server = createServer(serve).listen(0, "127.0.0.1")
  await once(server, "listening")
  const profile = mkdtempSync(join(tmpdir(), "flows-"))
  const flags = ["--headless", "--no-sandbox", "--remote-debugging-pipe", "--window-size=1280,900"]
  const chromium = spawn(process.env.CHROME_PATH ?? process.env.CHROME ?? "chromium", [...flags, `--user-data-dir=${profile}`], {
    stdio: ["ignore", "ignore", "ignore", "pipe", "pipe"],
    timeout: 180_000,
  })

  let unread = "", count = 0
  chromium.stdio[4].setEncoding("utf8").on("data", text => {
    const messages = (unread + text).split("\0")
    unread = messages.pop()
    for (const message of messages.map(it => JSON.parse(it))) chromium.emit(`reply ${message.id}`, message)
  })

  async function send(method, params, sessionId) {
    chromium.stdio[3].write(JSON.stringify({ id: ++count, method, params, sessionId }) + "\0")
    const [reply] = await once(chromium, `reply ${count}`, { signal: AbortSignal.timeout(60_000) })
    const problem = reply.error ?? reply.result.exceptionDetails?.exception
    if (problem) throw new Error(JSON.stringify(problem))
    return reply.result
  }

  try {
    const { targetId } = await send("Target.createTarget", { url: "about:blank" })
    const { sessionId } = await send("Target.attachToTarget", { targetId, flatten: true })
    const run = async (action, ...values) => {
      const expression = `(${action})(...${JSON.stringify(values)})`
      const options = { expression, awaitPromise: true, returnByValue: true }
      return (await send("Runtime.evaluate", options, sessionId)).result.value
    }

    await send("Page.navigate", { url: `http://127.0.0.1:${server.address().port}/` }, sessionId)
    while (!(await run(() => document.querySelector(".app") !== null))) await sleep(50)
    await use(run)
  } finally {
    const exit = once(chromium, "exit")
    await send("Browser.close").catch(() => chromium.kill())
    await exit
    server.close()
    rmSync(profile, { recursive: true, force: true, maxRetries: 10 })
  }
}
