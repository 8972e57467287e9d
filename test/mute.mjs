#!/usr/bin/env node
// Nothing reaches the speakers while the sound is muted. A page test can't hear the browser's
// audio, so this opens the built site in Chromium, where mute/listener.js plays it and listens.
import { check, withPage } from "./support/chromium.mjs"

// These are shares of full scale.
const loudestSilence = 0.00001
const quietestSound = 0.005

const preloads = ["support/player.js", "mute/listener.js"]
const stretches = await withPage({ preloads }, page => page.evaluate("measure()"))

check(stretches.length > 0, `${stretches.length} stretches were measured`)
for (const { name, isHeard, peak } of stretches) {
  const isRight = peak !== null && (isHeard ? peak > quietestSound : peak < loudestSilence)
  check(isRight, `${name} should be ${isHeard ? "heard" : "silent"}, and peaks at ${peak}`)
}
