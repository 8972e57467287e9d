// Runs in the page, after support/player.js, and watches the picture come back.

// The graphics process doesn't smooth edges quite the same way twice, even with no crash. The
// river's lines vary by up to 10 levels of 255, and a pixel or two of her outline by more.
async function shows(expected) {
  const [shown, wanted] = [await pixelsOf(await picture()), await pixelsOf(expected)]
  const strays = shown.filter((level, i) => Math.abs(level - wanted[i]) > 16)
  return shown.length === wanted.length && strays.length <= 8
}

let restoration

function expectALoss() {
  restoration = new Promise(resolve => document.querySelector("canvas").addEventListener("contextrestored", resolve))
}

// Gives the seconds that the picture took to come back, once the browser could draw again.
async function secondsUntilBack(expected, limit) {
  const { timeStamp } = await restoration
  const seconds = () => (performance.now() - timeStamp) / 1000
  while (!await shows(expected) && seconds() < limit) await sleep(100)
  return seconds()
}

// This has every canvas that the game has drawn on, whether or not it's in the document.
const pens = new Set()
const { getContext } = HTMLCanvasElement.prototype
HTMLCanvasElement.prototype.getContext = function (...kind) {
  const pen = getContext.apply(this, kind)
  pens.add(pen)
  return pen
}

// A browser may take any one canvas, and give it back blank, frames after the others.
async function survivesTheLossOfEachCanvas(expected) {
  for (const pen of [...pens]) {
    pen.reset()
    pen.canvas.dispatchEvent(new Event("contextlost"))
    await playAFrame(0)
    pen.reset()
    pen.canvas.dispatchEvent(new Event("contextrestored"))
    if (!await shows(expected)) return false
  }

  return true
}
