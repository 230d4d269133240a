// Serves a built site and opens it in Chromium, for what Stet's own test tabs can't do.
import { spawn } from "node:child_process"
import { once } from "node:events"
import { existsSync, mkdtempSync, readFileSync, rmSync } from "node:fs"
import { createServer } from "node:http"
import { tmpdir } from "node:os"
import { delimiter, extname, join } from "node:path"

export function findChromium() {
  const { CHROME, CHROME_PATH, PATH } = process.env
  const names = ["chrome-headless-shell", "chromium", "chromium-browser", "google-chrome"]
  const onPath = names.flatMap(name => PATH.split(delimiter).map(folder => join(folder, name)))
  return [CHROME, CHROME_PATH, ...onPath].find(path => path && existsSync(path))
}

async function serve(site) {
  const types = { ".html": "text/html", ".js": "text/javascript" }
  const server = createServer(({ url }, response) => {
    const path = join(site, url === "/" ? "index.html" : url)
    if (!existsSync(path)) return response.writeHead(404).end()
    response.writeHead(200, { "content-type": types[extname(path)] }).end(readFileSync(path))
  })
  await once(server.listen(0, "127.0.0.1"), "listening")
  return server
}

// Gives `use` a function that opens the site in a new tab, and closes everything afterward.
export async function withSite(site, use) {
  const server = await serve(site)
  const profile = mkdtempSync(join(tmpdir(), "chromium-"))
  const flags = ["--headless", "--no-sandbox", "--remote-debugging-pipe", `--user-data-dir=${profile}`]
  const chromium = spawn(findChromium(), flags, { stdio: ["ignore", "ignore", "ignore", "pipe", "pipe"] })
  const exited = once(chromium, "exit")
  const send = connect(chromium.stdio[3], chromium.stdio[4])
  try {
    await use(() => openTab(send, `http://127.0.0.1:${server.address().port}/`))
  } finally {
    send("Browser.close")
    await exited
    server.close()
    rmSync(profile, { recursive: true, force: true, maxRetries: 10 })
  }
}

// Over a pipe, each message of the DevTools protocol is JSON that ends with a NUL.
function connect(requests, replies) {
  const waiting = []
  let unread = ""
  replies.setEncoding("utf8").on("data", text => {
    const messages = (unread + text).split("\0")
    unread = messages.pop()
    for (const { id, result, error } of messages.map(message => JSON.parse(message))) {
      if (error) waiting[id].reject(new Error(error.message))
      else waiting[id]?.resolve(result)
    }
  })
  return (method, params, sessionId) => new Promise((resolve, reject) => {
    const id = waiting.push({ resolve, reject }) - 1
    requests.write(JSON.stringify({ id, method, params, sessionId }) + "\0")
  })
}

async function openTab(sendToBrowser, url) {
  const { targetId } = await sendToBrowser("Target.createTarget", { url: "about:blank" })
  const { sessionId } = await sendToBrowser("Target.attachToTarget", { targetId, flatten: true })
  const send = (method, params) => sendToBrowser(method, params, sessionId)

  // Calls a function in the page. Its arguments and its result go as JSON.
  async function run(code, ...args) {
    const expression = `(${code})(...${JSON.stringify(args)})`
    const { result, exceptionDetails } =
      await send("Runtime.evaluate", { expression, awaitPromise: true, returnByValue: true })
    if (exceptionDetails) throw new Error(exceptionDetails.exception.description)
    return result.value
  }

  async function waitFor(selector) {
    for (let tries = 0; !(await run(it => !!document.querySelector(it), selector)); tries++) {
      if (tries === 6000) throw new Error(`${selector} never appeared`)
      await new Promise(resolve => setTimeout(resolve, 50))
    }
  }

  await send("Page.navigate", { url })
  return { send, run, waitFor }
}
