// Runs in the page, before the game does. It steps the frames itself, so that a script can hold the
// game still, and so that what it sees doesn't depend on the machine's speed.
const frameRequests = new Map()
let now = 0, lastRequest = 0

window.requestAnimationFrame = callback => (frameRequests.set(++lastRequest, callback), lastRequest)
window.cancelAnimationFrame = request => frameRequests.delete(request)

// Every run gets the same season.
let seed = 1
crypto.getRandomValues = numbers => {
  for (const i of numbers.keys()) numbers[i] = seed = seed * 48271 % 2147483647
  return numbers
}

// The stage is drawn afresh at each frame, so to save time, it's left out while nobody looks.
let isLooking = false
for (const name of ["fill", "fillRect", "stroke", "drawImage"]) {
  const draw = CanvasRenderingContext2D.prototype[name]
  CanvasRenderingContext2D.prototype[name] = function (...shape) {
    if (isLooking || !this.canvas.classList.contains("stage")) draw.apply(this, shape)
  }
}

const sleep = milliseconds => new Promise(resolve => setTimeout(resolve, milliseconds))

// A script with a clock of its own sets this, to bring that clock up to `now`.
let beforeEachFrame = null

async function playAFrame(milliseconds = 100) {
  now += milliseconds
  if (beforeEachFrame) await beforeEachFrame()
  const callbacks = [...frameRequests.values()]
  frameRequests.clear()
  for (const callback of callbacks) callback(now)
  await sleep(0)
}

async function wait(seconds) {
  for (let i = 0; i < Math.round(seconds * 10); i++) await playAFrame()
}

async function waitFor(selector, pattern = /./) {
  for (let i = 0; !pattern.test(document.querySelector(selector)?.textContent ?? ""); i++) {
    if (i === 200) throw new Error(`No ${selector} with ${pattern} in: ${document.body.innerText}`)
    await playAFrame()
  }
}

function sendKey(type, code) {
  document.querySelector(".game").dispatchEvent(new KeyboardEvent(type, { code, key: code, bubbles: true }))
}

async function hold(code, steps) {
  sendKey("keydown", code)
  await steps()
  sendKey("keyup", code)
}

async function press(label) {
  const buttons = [...document.querySelectorAll("button")]
  buttons.find(button => (button.ariaLabel ?? button.textContent) === label).click()
  await sleep(0)
}

// Dives into the river until the morning is over, and goes on to its replay.
async function splashToTheReplay() {
  while (!document.querySelector(".review")) {
    await hold("ArrowDown", () => waitFor(".verdict"))
    await press(document.querySelector(".verdict button").textContent)
  }
}

async function tick(swoop) {
  document.querySelectorAll(".review > section tbody input")[swoop - 1].click()
  await sleep(0)
}

async function turnTo(degrees) {
  const slider = document.querySelector("input[type=range]")
  slider.value = degrees
  slider.dispatchEvent(new Event("input", { bubbles: true }))
  await sleep(0)
}

// A frame that takes no time draws the same picture as the one before.
async function picture() {
  isLooking = true
  await playAFrame(0)
  isLooking = false
  return document.querySelector("canvas").toDataURL()
}

async function pixelsOf(address) {
  const image = Object.assign(new Image(), { src: address })
  await image.decode()
  const pen = new OffscreenCanvas(image.width, image.height).getContext("2d", { willReadFrequently: true })
  pen.drawImage(image, 0, 0)
  return pen.getImageData(0, 0, image.width, image.height).data
}

// The graphics process doesn't smooth edges quite the same way twice, even with no crash. The
// river's lines vary by up to 10 levels of 255, and a pixel or two of her outline by more.
async function looksLike(actual, expected) {
  const [shown, wanted] = [await pixelsOf(actual), await pixelsOf(expected)]
  const strays = shown.filter((level, i) => Math.abs(level - wanted[i]) > 16)
  return shown.length === wanted.length && strays.length <= 8
}
