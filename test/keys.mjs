#!/usr/bin/env node
// The letter keys on other layouts. A page test can't press one key's place and type another's letter.
import { check, withPage } from "./support/chromium.mjs"

await withPage({ preloads: ["support/player.js"] }, async page => {
  const send = (type, code, key) => page.send("Input.dispatchKeyEvent", { type, code, key })
  const settings = () => page.evaluate(`JSON.parse(localStorage.preferences ?? '{"shows_guide":true,"has_sound":true}')`)

  // Gives the settings that a key switches.
  async function switchedBy(code, key) {
    const before = await settings()
    await send("keyDown", code, key)
    await send("keyUp", code, key)
    const after = await settings()
    return Object.keys(after).filter(name => after[name] !== before[name]).join()
  }

  await page.run(`await press("Take wing")`)
  check(await switchedBy("KeyW", "g") === "", "on Turkish F, the flare key shouldn't switch the ring")
  check(await switchedBy("KeyG", "п") === "shows_guide", "on Russian, the key in G's place should switch the ring")
  check(await switchedBy("KeyM", "ь") === "has_sound", "on Russian, the key in M's place should switch the sound")
  check(await switchedBy("KeyU", "g") === "shows_guide", "on Dvorak, the key that types G should switch the ring")
  check(await switchedBy("KeyG", "i") === "", "on Dvorak, the key in G's place should do nothing")
})
