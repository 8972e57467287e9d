// Runs in the page, after support/player.js, and watches the picture come back.

const shows = async expected => looksLike(await picture(), expected)

let restoration

function expectALoss() {
  restoration = new Promise(resolve => document.querySelector("canvas").addEventListener("contextrestored", resolve))
}

// Gives the seconds that the picture took to come back, once the browser could draw again.
async function secondsUntilBack(expected, limit) {
  const { timeStamp } = await restoration
  const seconds = () => (performance.now() - timeStamp) / 1000
  while (!await shows(expected) && seconds() < limit) await sleep(100)
  return seconds()
}

// This has every canvas that the game has drawn on, whether or not it's in the document.
const pens = new Set()
const { getContext } = HTMLCanvasElement.prototype
HTMLCanvasElement.prototype.getContext = function (...kind) {
  const pen = getContext.apply(this, kind)
  pens.add(pen)
  return pen
}

// A browser may take any one canvas, and give it back blank, frames after the others.
async function survivesTheLossOfEachCanvas(expected) {
  for (const pen of [...pens]) {
    pen.reset()
    pen.canvas.dispatchEvent(new Event("contextlost"))
    await playAFrame(0)
    pen.reset()
    pen.canvas.dispatchEvent(new Event("contextrestored"))
    if (!await shows(expected)) return false
  }

  return true
}
