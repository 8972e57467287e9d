#!/usr/bin/env node
// The letter keys on other layouts. A page test can't press one key's place and type another's letter.
import { check, withPage } from "./support/chromium.mjs"

// The places of the keys, by what they type on a US keyboard.
const places = [..."QWERTYUIOPASDFGHJKL;ZXCVBNM"]
const codeOf = place => place === ";" ? "Semicolon" : `Key${place}`

// Each has what those keys type, and the places of all that should switch the ring and the sound.
const layouts = {
  "US": ["qwertyuiopasdfghjkl;zxcvbnm", "G", "M"],
  "US with Caps Lock": ["QWERTYUIOPASDFGHJKL;ZXCVBNM", "G", "M"],
  "Dvorak": ["',.pyfgcrlaoeuidhtns;qjkxbm", "U", "M"],
  "AZERTY": ["azertyuiopqsdfghjklmwxcvbn,", "G", ";"],
  "Turkish F": ["fgğıodrnhpuieaütkmlyjövcçzs", "", "K"],
  "Russian": ["йцукенгшщзфывапролджячсмить", "G", "M"],
  "Russian with Caps Lock": ["ЙЦУКЕНГШЩЗФЫВАПРОЛДЖЯЧСМИТЬ", "G", "M"],
  "Greek": [";ςερτυθιοπασδφγηξκλ´ζχψωβνμ", "G", "M"],
  "Hebrew": ["/'קראטוןםפשדגכעיחלךףזסבהנמצ", "G", "M"],
  "Hindi": ["ौैाीूबहगदजोे्िुपरकतचॆंमनवलस", "G", "M"],
  "a layout with G and M on every flying key": ["qmertyuiopgmgf1hjkl;zxcvbn2", "", ""],
}

// Each screen has the steps that lead to it from the one before.
const screens = {
  "at the title": ``,
  "in flight": `await press("Take wing")`,
  "in the help": `await press("Pause and help")`,
  "at the card": `await press("Fly on"); await hold("ArrowDown", () => waitFor(".verdict"))`,
}

await withPage({ preloads: ["support/player.js"] }, async page => {
  const send = (type, code, key) => page.send("Input.dispatchKeyEvent", { type, code, key })
  const settings = () => page.evaluate(`JSON.parse(localStorage.preferences ?? '{"shows_guide":true,"has_sound":true}')`)

  // Presses every key, and gives the places of those that switch the ring and the sound.
  async function switchesOf(letters) {
    let ring = "", sound = "", before = await settings()
    for (const [i, place] of places.entries()) {
      await Promise.all(["keyDown", "keyUp"].map(type => send(type, codeOf(place), letters[i])))
      const after = await settings()
      if (after.shows_guide !== before.shows_guide) ring += place
      if (after.has_sound !== before.has_sound) sound += place
      before = after
    }

    return [ring, sound]
  }

  for (const [screen, steps] of Object.entries(screens)) {
    await page.run(steps)
    for (const [layout, [letters, ...expected]] of Object.entries(layouts)) {
      const [ring, sound] = await switchesOf(letters)
      check(ring === expected[0] && sound === expected[1], `on ${layout}, ${screen}, [${ring}] switches the ring and [${sound}] the sound`)
    }
  }

  await page.run(`await press("Come round again")`)
  await send("keyDown", "KeyW", "g")
  check(await page.evaluate(`document.querySelector("[aria-label=Flare]").ariaPressed`) === "true", "on Turkish F, the key in W's place should flare")
})
