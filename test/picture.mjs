#!/usr/bin/env node
// "Save picture" gives the whole replay as it was chosen at the press, or says that it couldn't. A
// page test's click waits for its download, so only a script can get in between the two.
import { readFileSync } from "node:fs"
import { check, withPage } from "./support/chromium.mjs"

// A first morning that met its need, as the game saved it.
const sevenBarges = readFileSync(new URL("picture/seven-barges.json", import.meta.url), "utf8")

const apology = "The picture couldn’t be saved."

// Each of these keeps a browser from making a picture.
const faults = {
  "no canvas to be had": `HTMLCanvasElement.prototype.getContext = () => null`,
  "a canvas that can't be encoded": `
    HTMLCanvasElement.prototype.toDataURL = () => "data:,"
    HTMLCanvasElement.prototype.toBlob = give => give(null)`,
  "canvases that have been lost": `
    document.querySelector("canvas").getContext("2d").reset()
    for (const name of ["fill", "fillRect", "fillText", "stroke"]) CanvasRenderingContext2D.prototype[name] = () => {}`,
}

await withPage({ preloads: ["support/player.js"] }, async page => {
  async function openReplay({ save, choose }) {
    await page.run(`localStorage.season = ${JSON.stringify(save)}`)
    await page.load()
    await page.run(`await press("Continue morning 1"); ${choose}; await wait(1)`)
  }

  async function withItsEnd(replay) {
    await openReplay(replay)
    return { ...replay, end: await page.run(`await wait(15); return picture()`) }
  }

  const says = text => page.evaluate(`document.body.innerText.includes(${JSON.stringify(text)})`)

  async function hasSavedWhole({ end }) {
    const saved = await page.takeDownloads()
    return saved.length === 1 && await page.evaluate(`looksLike("${saved[0]}", "${end}")`)
  }

  const sevenSplashes = await page.run(`await press("Take wing"); await splashToTheReplay(); return localStorage.season`)
  const whole = await withItsEnd({ save: sevenBarges, choose: "" })
  const chosen = await withItsEnd({ save: sevenBarges, choose: "await tick(3); await tick(5); await turnTo(120)" })
  const last = await withItsEnd({ save: sevenSplashes, choose: "" })

  // Each has a replay, what follows the press, and what the page should then say.
  const sequels = {
    "the next morning": [whole, `await press("Fly the next morning")`, "Morning 2 of 5"],
    "a new season": [last, `await press("Start a new season")`, "Morning 1 of 5"],
    "another tab's play": [chosen, `
      localStorage.season = ${JSON.stringify(sevenSplashes)}
      dispatchEvent(new StorageEvent("storage", { key: "season", storageArea: localStorage }))`, "How to land"],
    "another choice": [chosen, `await tick(1); await turnTo(30); await press("Replay")`, "She ate enough"],
  }

  for (const [name, [replay, steps, text]] of Object.entries(sequels)) {
    for (const frames of [0, 1, 2]) {
      await openReplay(replay)
      await page.run(`await press("Save picture"); await wait(${frames / 10}); ${steps}; await wait(0.5)`)
      check(await hasSavedWhole(replay), `the picture should be whole, ${frames} frames before ${name}`)
      check(await says(text) && !await says("went wrong") && !await says(apology), `${name} should follow quietly`)
    }
  }

  await openReplay(whole)
  await page.run(`press("Save picture")`)
  await page.load()
  check(await hasSavedWhole(whole), "the picture should be whole, just before a reload")

  for (const [name, fault] of Object.entries(faults)) {
    await openReplay(whole)
    await page.run(`${fault}; await press("Save picture"); await wait(0.3); await press("Fly the next morning")`)
    check((await page.takeDownloads(0)).length === 0 && await says(apology), `with ${name}, it should just apologize`)
  }

  for (const [width, height] of [[320, 568], [390, 700], [568, 280], [740, 360]]) {
    await page.send("Emulation.setDeviceMetricsOverride", { width, height, deviceScaleFactor: 1, mobile: false })
    const isClear = await page.run(`
      const toast = document.querySelector(".toast").getBoundingClientRect()
      return [...document.querySelectorAll(".pads, .tools, .cue, .tally, .gauges")]
        .map(part => part.getBoundingClientRect())
        .every(box => box.left >= toast.right || box.right <= toast.left || box.top >= toast.bottom || box.bottom <= toast.top)`)
    check(isClear, `at ${width} by ${height}, the apology should cover no control, cue or figure`)
  }

  await page.send("Emulation.clearDeviceMetricsOverride")

  // Whether this one can be drawn depends on how soon the browser notices the crash.
  await openReplay(whole)
  await page.send("Browser.crashGpuProcess")
  await page.run(`await press("Save picture"); await wait(0.3)`)
  const isRight = await says(apology) ? (await page.takeDownloads(0)).length === 0 : await hasSavedWhole(whole)
  check(isRight, "as the graphics restart, it should save the whole picture, or just apologize")
})
