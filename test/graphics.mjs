#!/usr/bin/env node
// Every picture comes back as it was after the browser's graphics process restarts. This plays the
// same morning twice, and the second time, crashes that process on every screen.
import { check, withPage } from "./support/chromium.mjs"

// It takes about one. This leaves room for a busy machine.
const mostSeconds = 10

const preloads = ["support/player.js", "graphics/watcher.js"]

// With these, the graphics process draws the canvases, however often it has crashed.
const flags = [
  "--enable-gpu", "--use-gl=angle", "--use-angle=swiftshader", "--enable-gpu-rasterization",
  "--ignore-gpu-blocklist", "--enable-unsafe-swiftshader", "--disable-gpu-process-crash-limit",
]

// Each stop has the steps that lead to it from the one before.
const stops = {
  "the title": `await wait(0.3)`,
  "a swoop": `await press("Take wing"); await hold("ArrowDown", () => wait(1.5))`,
  "a pause": `await wait(0.3); await press("Pause and help")`,
  "her landing, up close": `
    await press("Fly on")
    await waitFor(".cue strong", /Flare now!/)
    await hold("ArrowUp", () => waitFor(".verdict"))
    await wait(2)`,
  "the next swoop": `await press("Come round again"); await wait(0.3)`,
  "a replay that's under way": `await splashToTheReplay(); await wait(1)`,
  "a finished replay of swoop 3, turned": `await tick(3); await turnTo(120); await wait(2)`,
}

async function savePicture(page) {
  await page.run(`await press("Save picture"); await wait(0.3)`)
  return page.takeDownloads()
}

// Gives the pictures that are saved at the end.
function playAMorning(atStop) {
  return withPage({ preloads, flags }, async page => {
    for (const [name, steps] of Object.entries(stops)) {
      await page.run(steps)
      await atStop(page, name)
    }

    return savePicture(page)
  })
}

const pictures = {}
const savedBefore = await playAMorning(async (page, name) => { pictures[name] = await page.evaluate("picture()") })
const savedAfter = await playAMorning(async (page, name) => {
  const expected = JSON.stringify(pictures[name])
  check(await page.evaluate(`shows(${expected})`), `${name} should look as it would with no crash`)

  await page.evaluate("expectALoss()")
  await page.send("Browser.crashGpuProcess")
  const seconds = await page.evaluate(`secondsUntilBack(${expected}, ${mostSeconds})`)
  check(seconds < mostSeconds, `${name} should come back after a crash, and was given ${seconds.toFixed(1)} s`)

  const survives = await page.evaluate(`survivesTheLossOfEachCanvas(${expected})`)
  check(survives, `${name} should come back after the loss of any one canvas`)
})

check(savedAfter.length === 1 && savedAfter[0] === savedBefore[0], "the crashes shouldn't change the saved picture")
