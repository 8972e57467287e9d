// Opens the built site in Chromium, for the scripts that check what a page test can't.
import { spawn, spawnSync } from "node:child_process"
import { once } from "node:events"
import { existsSync, mkdirSync, mkdtempSync, readdirSync, readFileSync, rmSync } from "node:fs"
import { createServer } from "node:http"
import { tmpdir } from "node:os"
import { extname, join } from "node:path"
import { setTimeout as sleep } from "node:timers/promises"

const timeLimit = 180_000
const types = { ".html": "text/html", ".js": "text/javascript", ".css": "text/css" }

async function serveSite() {
  const server = createServer((request, response) => {
    const path = new URL(request.url, "file:").pathname.replace(/\/$/, "/index.html")
    const file = join(process.env.SITE, path)
    if (!existsSync(file)) return response.writeHead(404).end()
    response.writeHead(200, { "content-type": types[extname(path)] ?? "text/plain" })
    response.end(readFileSync(file))
  })

  await once(server.listen(0, "127.0.0.1"), "listening")
  return server
}

function launch(profile, flags) {
  const { CHROME, CHROME_PATH } = process.env
  const program = [CHROME, CHROME_PATH, "chromium", "chromium-browser", "google-chrome"]
    .find(name => name && spawnSync(name, ["--version"]).status === 0)
  if (!program) throw new Error("Chromium isn't on PATH, or at CHROME_PATH.")

  return spawn(program, [
    "--headless",
    "--window-size=500,400",
    "--disable-background-networking",
    "--remote-debugging-pipe",
    `--user-data-dir=${profile}`,
    ...(process.env.STET_NO_BROWSER_SANDBOX ? ["--no-sandbox"] : []),
    ...flags,
    "about:blank",
  ], { stdio: ["ignore", "ignore", "pipe", "pipe", "pipe"] })
}

// Gives a function that sends a DevTools command, and waits for its result.
function connect(chromium) {
  const [, , , commands, messages] = chromium.stdio
  const waiting = new Map()
  let lastId = 0, unfinished = ""

  messages.setEncoding("utf8").on("data", text => {
    const parts = (unfinished + text).split("\0")
    unfinished = parts.pop()
    for (const { id, result, error } of parts.map(part => JSON.parse(part))) {
      if (error) waiting.get(id).reject(new Error(error.message))
      else waiting.get(id)?.resolve(result)
    }
  })

  return (method, params = {}, sessionId) => {
    waiting.set(++lastId, Promise.withResolvers())
    commands.write(JSON.stringify({ id: lastId, method, params, sessionId }) + "\0")
    return waiting.get(lastId).promise
  }
}

async function openPage(sendToBrowser, address, preloads, downloadPath) {
  const { targetId } = await sendToBrowser("Target.createTarget", { url: "about:blank" })
  const { sessionId } = await sendToBrowser("Target.attachToTarget", { targetId, flatten: true })
  const send = (method, params) => sendToBrowser(method, params, sessionId)

  async function evaluate(expression) {
    const { result, exceptionDetails } =
      await send("Runtime.evaluate", { expression, awaitPromise: true, returnByValue: true })
    if (exceptionDetails) throw new Error(result.description)
    return result.value
  }

  const run = steps => evaluate(`(async () => { ${steps} })()`)

  // Loads the page afresh, and waits for its title.
  async function load() {
    await send("Page.navigate", { url: address })
    while (!await evaluate(`document.querySelector(".title") !== null`)) await sleep(50)
  }

  // Takes the pictures that have been saved, as data URLs. It waits up to `seconds` for the first.
  async function takeDownloads(seconds = 10) {
    const saved = () => readdirSync(downloadPath).filter(name => name.endsWith(".png"))
    for (let i = 0; i < 10 * seconds && saved().length === 0; i++) await sleep(100)
    await sleep(200)
    return saved().map(name => {
      const contents = readFileSync(join(downloadPath, name), "base64")
      rmSync(join(downloadPath, name))
      return `data:image/png;base64,${contents}`
    })
  }

  mkdirSync(downloadPath)
  await sendToBrowser("Browser.setDownloadBehavior", { behavior: "allow", downloadPath })
  await send("Page.enable")
  for (const preload of preloads) {
    const source = readFileSync(join(import.meta.dirname, "..", preload), "utf8")
    await send("Page.addScriptToEvaluateOnNewDocument", { source })
  }

  await load()
  return { send, evaluate, run, load, takeDownloads }
}

// Runs `steps` on the page, once its title shows. `preloads` are files in test/, which run
// there before the game does.
export async function withPage({ preloads, flags = [] }, steps) {
  const server = await serveSite()
  const { address, port } = server.address()
  const profile = mkdtempSync(join(tmpdir(), "clay-lick-"))
  const chromium = launch(profile, flags)

  // Its helpers outlive it and go on writing to the profile. The pipe closes once they've all ended.
  chromium.stderr.resume()
  const exited = once(chromium, "close")
  const stopped = new Promise((_, reject) => {
    exited.then(() => reject(new Error("Chromium quit early.")))
    setTimeout(() => reject(new Error("The page didn't finish in time.")), timeLimit).unref()
  })

  try {
    const opened = openPage(connect(chromium), `http://${address}:${port}/`, preloads, join(profile, "saved"))
    return await Promise.race([opened.then(steps), stopped])
  } finally {
    chromium.kill()
    await exited
    server.close()
    rmSync(profile, { recursive: true, force: true, maxRetries: 10 })
  }
}

// Prints one finding. The script fails if any is wrong.
export function check(isRight, finding) {
  console.log(`${isRight ? "ok" : "FAILED"}: ${finding}`)
  if (!isRight) process.exitCode = 1
}
