#!/usr/bin/env node
// She pauses when the window loses the focus. A page test can only hide the window, so this gives
// the focus to a frame, which takes it from the window and leaves that showing.
import { check, withPage } from "./support/chromium.mjs"

const loseFocus = `
  const frame = document.body.appendChild(document.createElement("iframe"))
  const blurred = new Promise(resolve => addEventListener("blur", resolve, { once: true }))
  frame.contentWindow.focus()
  await blurred
  await wait(0.3)
  frame.remove()
  window.focus()`

await withPage({ preloads: ["support/player.js"] }, async page => {
  const shows = selector => page.evaluate(`document.querySelector("${selector}") !== null`)
  const gaugesASecondLater = () => page.run(`await wait(1); return document.querySelector(".gauges").innerText`)

  await page.run(`await press("Take wing"); await wait(0.5)`)
  check(await gaugesASecondLater() !== await gaugesASecondLater(), "she should fly on while the window has the focus")

  await page.run(loseFocus)
  check(await page.evaluate(`document.visibilityState`) === "visible", "the window should still show")
  check(await shows(".help"), "losing the focus in flight should open the help")
  check(await gaugesASecondLater() === await gaugesASecondLater(), "she should hold still behind it")

  await page.run(`await press("Fly on"); await hold("ArrowDown", () => waitFor(".verdict"))`)
  await page.run(loseFocus)
  check(await shows(".verdict") && !await shows(".help"), "losing the focus at a card shouldn't open the help")
})
