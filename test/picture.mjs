#!/usr/bin/env node
// "Save picture" gives the whole replay. A page test's click waits for its download, so only a
// script can get in between the two.
import { readFileSync } from "node:fs"
import { check, withPage } from "./support/chromium.mjs"

// A first morning that met its need, as the game saved it.
const sevenBarges = readFileSync(new URL("picture/seven-barges.json", import.meta.url), "utf8")

await withPage({ preloads: ["support/player.js"] }, async page => {
  await page.run(`localStorage.season = ${JSON.stringify(sevenBarges)}`)
  await page.load()
  await page.run(`
    await press("Continue morning 1")
    await wait(1)
    await press("Save picture")
    await press("Fly the next morning")
    await wait(1)`)

  const text = await page.evaluate("document.body.innerText")
  check((await page.takeDownloads()).length === 1, "one picture should be saved")
  check(text.includes("Morning 2 of 5") && !text.includes("went wrong"), "the next morning should start quietly")
})
