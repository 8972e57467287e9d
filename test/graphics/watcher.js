// Runs in the page, after support/player.js, and reads what the canvas shows.
const shownCanvas = () => document.querySelector("canvas")

// A frame that takes no time draws the same picture as the one before.
async function picture() {
  await playAFrame(0)
  return shownCanvas().toDataURL()
}

let restoration

function expectALoss() {
  restoration = new Promise(resolve => shownCanvas().addEventListener("contextrestored", resolve))
}

// Gives the seconds that the picture took to come back, once the browser could draw again.
async function secondsUntilBack(expected, limit) {
  const { timeStamp } = await restoration
  const seconds = () => (performance.now() - timeStamp) / 1000
  while (await picture() !== expected && seconds() < limit) await sleep(100)
  return seconds()
}

async function chooseSwoop(swoop, degrees) {
  document.querySelectorAll(".review > section tbody input")[swoop - 1].click()
  const slider = document.querySelector("input[type=range]")
  slider.value = degrees
  slider.dispatchEvent(new Event("input", { bubbles: true }))
  await sleep(0)
}
