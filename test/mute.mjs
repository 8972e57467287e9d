#!/usr/bin/env node
// Nothing reaches the speakers while the sound is muted. A page test can't hear the browser's
// audio, so this opens the built site in Chromium, where mute/listener.js plays it and listens.
import { spawn, spawnSync } from "node:child_process"
import { once } from "node:events"
import { existsSync, mkdtempSync, readFileSync, rmSync } from "node:fs"
import { createServer } from "node:http"
import { tmpdir } from "node:os"
import { extname, join } from "node:path"
import { json } from "node:stream/consumers"

// These are shares of full scale.
const loudestSilence = 0.00001
const quietestSound = 0.005

const types = { ".html": "text/html", ".js": "text/javascript", ".css": "text/css" }
const report = Promise.withResolvers()

function contentsOf(path) {
  if (path === "/listener.js") return readFileSync(join(import.meta.dirname, "mute", path))
  const file = join(process.env.SITE, path)
  if (!existsSync(file)) return null
  if (path !== "/index.html") return readFileSync(file)
  return readFileSync(file, "utf8").replace("<script", `<script src="/listener.js"></script><script`)
}

const server = createServer(async (request, response) => {
  if (request.method === "POST") {
    report.resolve(await json(request))
    return response.end()
  }

  const path = new URL(request.url, "file:").pathname.replace(/\/$/, "/index.html")
  const contents = contentsOf(path)
  response.writeHead(contents ? 200 : 404, { "content-type": types[extname(path)] ?? "text/plain" })
  response.end(contents)
})

const { CHROME, CHROME_PATH } = process.env
const program = [CHROME, CHROME_PATH, "chromium", "chromium-browser", "google-chrome"]
  .find(name => name && spawnSync(name, ["--version"]).status === 0)
if (!program) throw new Error("Chromium isn't on PATH, or at CHROME_PATH.")

await once(server.listen(0, "127.0.0.1"), "listening")
const { address, port } = server.address()
const profile = mkdtempSync(join(tmpdir(), "mute-"))
const chromium = spawn(program, [
  "--headless",
  "--window-size=500,400",
  "--disable-background-networking",
  `--user-data-dir=${profile}`,
  ...(process.env.STET_NO_BROWSER_SANDBOX ? ["--no-sandbox"] : []),
  `http://${address}:${port}/`,
], { stdio: ["ignore", "ignore", "pipe"] })

// Its helpers outlive it and go on writing to the profile. The pipe closes once they've all ended.
chromium.stderr.resume()
const exited = once(chromium, "close").then(() => report.resolve({ error: "Chromium quit early." }))
setTimeout(() => report.resolve({ error: "The page didn't report in time." }), 180_000)

const { error, stretches = [] } = await report.promise
chromium.kill()
await exited
rmSync(profile, { recursive: true, force: true, maxRetries: 10 })

let hasFailed = stretches.length === 0
if (error) console.log(`FAILED: ${error}`)
for (const { name, isHeard, peak } of stretches) {
  const isRight = peak !== null && (isHeard ? peak > quietestSound : peak < loudestSilence)
  console.log(`${isRight ? "ok" : "FAILED"}: ${name} should be ${isHeard ? "heard" : "silent"}, and peaks at ${peak}`)
  hasFailed ||= !isRight
}

process.exit(hasFailed ? 1 : 0)
