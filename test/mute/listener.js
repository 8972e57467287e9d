// Runs in the page, before the game does. It gives the game an audio context that records what
// would reach the speakers, and steps the frames and the recording together, so that the result
// doesn't depend on the machine's speed.
const sampleRate = 25600
const framesASecond = 10
const recorder = new OfflineAudioContext(1, 120 * sampleRate, sampleRate)
const frameRequests = new Map()
const stretches = []
let frame = 0, lastRequest = 0, recording

window.AudioContext = function () { return recorder }
window.requestAnimationFrame = callback => (frameRequests.set(++lastRequest, callback), lastRequest)
window.cancelAnimationFrame = request => frameRequests.delete(request)

// Every run gets the same morning.
let seed = 1
crypto.getRandomValues = numbers => {
  for (const i of numbers.keys()) numbers[i] = seed = seed * 48271 % 2147483647
  return numbers
}

async function playAFrame() {
  frame += 1
  const reached = recorder.suspend(frame / framesASecond)
  if (recording) recorder.resume()
  else recording = recorder.startRendering()
  await reached

  const callbacks = [...frameRequests.values()]
  frameRequests.clear()
  for (const callback of callbacks) callback(frame * 1000 / framesASecond)
  await new Promise(resolve => setTimeout(resolve))
}

async function wait(seconds) {
  for (let i = 0; i < Math.round(seconds * framesASecond); i++) await playAFrame()
}

async function waitFor(selector, pattern) {
  for (let i = 0; !pattern.test(document.querySelector(selector)?.textContent ?? ""); i++) {
    if (i === 20 * framesASecond) throw new Error(`No ${pattern} in: ${document.body.innerText}`)
    await playAFrame()
  }
}

function sendKey(type, code) {
  document.querySelector(".game").dispatchEvent(new KeyboardEvent(type, { code, key: code, bubbles: true }))
}

async function hold(code, steps) {
  sendKey("keydown", code)
  await steps()
  sendKey("keyup", code)
}

// The wait lets the master volume fade.
async function click(selector) {
  document.querySelector(selector).click()
  await wait(0.3)
}

const toggleSound = () => click("[aria-label=Sound]")
const setOut = () => click(".panel .primary")
const verdict = title => waitFor(".verdict h2", title)

async function listen(name, isHeard, steps) {
  const from = frame
  await steps()
  stretches.push({ name, isHeard, from, to: frame })
}

// The last squawk ends within two seconds.
function expectSilence(name, steps) {
  return listen(name, false, async () => {
    await steps()
    await wait(2)
  })
}

async function playAMorning() {
  await toggleSound()
  await expectSilence("a chime, muted from the title on", async () => {
    await setOut()
    await hold("ArrowDown", () => wait(1.5))
    await waitFor(".cue strong", /Flare now!/)
    await hold("ArrowUp", () => verdict(/Perfect|Gentle|Squeezed in/))
  })

  await setOut()
  await expectSilence("a muted splash", () => hold("ArrowDown", () => verdict(/Splash/)))
  await setOut()
  await expectSilence("a muted stall", () => hold("ArrowUp", () => verdict(/Fell short/)))

  await setOut()
  await toggleSound()
  await listen("the wind", true, () => wait(1))
  await toggleSound()
  await expectSilence("a crash, muted in flight", () => verdict(/Crash/))

  // The flock has to come back, to be flushed again.
  await wait(5)
  await setOut()
  await toggleSound()
  await verdict(/Crash/)
  await listen("the flock's squawks", true, () => wait(0.2))
  await toggleSound()
  await expectSilence("the squawks, muted partway through", () => {})
}

async function measure() {
  await playAMorning()
  recorder.resume()
  const samples = (await recording).getChannelData(0)
  const samplesAFrame = sampleRate / framesASecond
  return stretches.map(({ name, isHeard, from, to }) => {
    const part = samples.subarray(from * samplesAFrame, to * samplesAFrame)
    return { name, isHeard, peak: part.reduce((peak, sample) => Math.max(peak, Math.abs(sample)), 0) }
  })
}
