#!/usr/bin/env node
// Every picture comes back as it was after the browser's graphics process restarts. This plays the
// same morning twice, and crashes that process during the second.
import { check, withPage } from "./support/chromium.mjs"

// It takes about one. This leaves room for a busy machine.
const mostSeconds = 10

const preloads = ["support/player.js", "graphics/watcher.js"]
const flags = [
  "--enable-gpu", "--use-gl=angle", "--use-angle=swiftshader", "--enable-gpu-rasterization",
  "--ignore-gpu-blocklist", "--enable-unsafe-swiftshader",
]

// Each stop has the steps that lead to it from the one before.
const stops = {
  "a swoop": `await wait(0.3); await press("Take wing"); await hold("ArrowDown", () => wait(1.5))`,
  "her landing, up close": `
    await waitFor(".cue strong", /Flare now!/)
    await hold("ArrowUp", () => waitFor(".verdict"))
    await wait(2)`,
  "the next swoop": `await press("Come round again"); await wait(0.3)`,
  "a finished replay of swoop 3, turned": `
    await splashToTheReplay()
    await chooseSwoop(3, 120)
    await wait(2)`,
}

function playAMorning(atStop) {
  return withPage({ preloads, flags }, async page => {
    for (const [name, steps] of Object.entries(stops)) {
      await page.evaluate(`(async () => { ${steps} })()`)
      await atStop(page, name)
    }
  })
}

const pictures = {}
await playAMorning(async (page, name) => { pictures[name] = await page.evaluate("picture()") })
await playAMorning(async (page, name) => {
  check(await page.evaluate("picture()") === pictures[name], `${name} looks as it would with no crash`)
  if (!/^a /.test(name)) return

  await page.evaluate("expectALoss()")
  await page.send("Browser.crashGpuProcess")
  const seconds = await page.evaluate(`secondsUntilBack("${pictures[name]}", ${mostSeconds})`)
  check(seconds < mostSeconds, `${name} should come back after a crash, and was given ${seconds.toFixed(1)} s`)
})
