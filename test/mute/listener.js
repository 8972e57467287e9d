// Runs in the page, after support/player.js. It gives the game an audio context that records what
// would reach the speakers, and keeps the recording in step with the frames, so that the result
// doesn't depend on the machine's speed.
const samplesASecond = 25600
const recorder = new OfflineAudioContext(1, 120 * samplesASecond, samplesASecond)
const stretches = []
let recording

window.AudioContext = function () { return recorder }

beforeEachFrame = async () => {
  const reached = recorder.suspend(now / 1000)
  if (recording) recorder.resume()
  else recording = recorder.startRendering()
  await reached
}

// The wait lets the master volume fade.
async function click(selector) {
  document.querySelector(selector).click()
  await wait(0.3)
}

const toggleSound = () => click("[aria-label=Sound]")
const setOut = () => click(".panel .primary")
const verdict = title => waitFor(".verdict h2", title)

async function listen(name, isHeard, steps) {
  const from = now
  await steps()
  stretches.push({ name, isHeard, from, to: now })
}

// The last squawk ends within two seconds.
function expectSilence(name, steps) {
  return listen(name, false, async () => {
    await steps()
    await wait(2)
  })
}

async function playAMorning() {
  await toggleSound()
  await expectSilence("a chime, muted from the title on", async () => {
    await setOut()
    await hold("ArrowDown", () => wait(1.5))
    await waitFor(".cue strong", /Flare now!/)
    await hold("ArrowUp", () => verdict(/Perfect|Gentle|Squeezed in/))
  })

  await setOut()
  await expectSilence("a muted splash", () => hold("ArrowDown", () => verdict(/Splash/)))
  await setOut()
  await expectSilence("a muted stall", () => hold("ArrowUp", () => verdict(/Fell short/)))

  await setOut()
  await toggleSound()
  await listen("the wind", true, () => wait(1))
  await toggleSound()
  await expectSilence("a crash, muted in flight", () => verdict(/Crash/))

  // The flock has to come back, to be flushed again.
  await wait(5)
  await setOut()
  await toggleSound()
  await verdict(/Crash/)
  await listen("the flock's squawks", true, () => wait(0.2))
  await toggleSound()
  await expectSilence("the squawks, muted partway through", () => {})
}

async function measure() {
  await playAMorning()
  recorder.resume()
  const samples = (await recording).getChannelData(0)
  const sampleAt = milliseconds => milliseconds * samplesASecond / 1000
  return stretches.map(({ name, isHeard, from, to }) => {
    const part = samples.subarray(sampleAt(from), sampleAt(to))
    return { name, isHeard, peak: part.reduce((peak, sample) => Math.max(peak, Math.abs(sample)), 0) }
  })
}
