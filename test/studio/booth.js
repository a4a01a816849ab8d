// Runs in the page, before its own script. The page gets a clock that moves only while a test
// waits, and its sound is rendered into a buffer, so a recording is the same on a busy machine.
{
  const sampleRate = 32000
  const frameMs = 20

  // As on a real device, the audio clock moves in steps, and sound takes a while to reach the ear.
  // A step mustn't divide a beat, or it would hide a wobble.
  const stepMs = 12
  const latency = { baseLatency: 0.04, outputLatency: 0.08 }

  let now = 5000, lastFrameId = 0
  const frames = new Map()
  performance.now = () => now
  Object.defineProperty(Event.prototype, "timeStamp", { get: () => now })
  window.requestAnimationFrame = callback => (frames.set(++lastFrameId, callback), lastFrameId)
  window.cancelAnimationFrame = id => frames.delete(id)

  const audio = new OfflineAudioContext(2, 30 * sampleRate, sampleRate)
  const carryOn = audio.resume.bind(audio)
  let state = "closed", rendering, renderedMs = 0
  // The page's time when the audio clock was at zero. It slips while the sound is asleep.
  let audioStart = now
  let wakingMs = 0
  Object.assign(audio, latency, { resume: wake })
  Object.defineProperty(audio, "state", { get: () => state })
  window.AudioContext = function () {
    state = "running"
    return audio
  }

  async function wake() {
    const awakeAt = now + wakingMs
    while (state != "running" && now < awakeAt) await new Promise(requestAnimationFrame)
    state = "running"
  }

  // When each pitched tone is to leave the page, by the page's clock.
  const toneStarts = []
  const { start } = OscillatorNode.prototype
  OscillatorNode.prototype.start = function (time) {
    toneStarts.push(audioStart + 1000 * time)
    start.call(this, time)
  }

  const speech = []
  speechSynthesis.cancel = () => speech.push("cancel")
  let latestWords
  speechSynthesis.speak = words => {
    latestWords = words
    speech.push({ text: words.text, lang: words.lang, volume: words.volume })
  }

  async function renderToNow() {
    const ms = Math.floor((now - audioStart) / stepMs) * stepMs
    if (ms == renderedMs) return
    renderedMs = ms
    // This is rounded up to a whole block of samples.
    const reached = audio.suspend((ms - 1) / 1000)
    if (rendering) carryOn()
    else rendering = audio.startRendering()
    await reached
  }

  const settle = () => scheduler.postTask(() => {})
  const onUsKeyboard = code =>
    code == "Space" ? " " : code.replace(/^Key(.)/, (_, it) => it.toLowerCase())

  window.booth = {
    speech,
    toneStarts,

    // While the page is frozen it has no frames, but the sound that it has sent goes on.
    async wait(ms, { isFrozen = false } = {}) {
      for (const end = now + ms; now < end; await settle()) {
        now += frameMs
        if (state == "running") await renderToNow()
        else audioStart += frameMs
        if (isFrozen) continue
        const due = [...frames.values()]
        frames.clear()
        for (const callback of due) callback(now)
      }
    },

    // The page's timers run by the real clock, so this waits on both.
    async waitForTimers(ms) {
      for (let waited = 0; waited < ms; waited += 100) {
        await Promise.all([booth.wait(100), new Promise(resolve => setTimeout(resolve, 100))])
      }
    },

    // The voice goes on until it's told to send "end" or "error".
    endSpeech(type) {
      const event = type == "error"
        ? new SpeechSynthesisErrorEvent(type, { utterance: latestWords, error: "synthesis-failed" })
        : new SpeechSynthesisEvent(type, { utterance: latestWords })
      latestWords.dispatchEvent(event)
    },

    // The key went down `age` milliseconds before the page hears of it, and types `key`.
    async press(code, age = 0, key = onUsKeyboard(code)) {
      for (const type of ["keydown", "keyup"]) {
        const event = new KeyboardEvent(type, { code, key, bubbles: true, cancelable: true })
        Object.defineProperty(event, "timeStamp", { value: now - age })
        document.activeElement.dispatchEvent(event)
        await settle()
      }
    },

    // Presses Space and waits out the count-in. Gives the time of the beat that it leads to.
    async wadeIn() {
      await booth.press("Space")
      await booth.wait(5 * 560)
      return now
    },

    // Goes from the title to the first beat, leaving time for the greeting to die away.
    async begin() {
      await booth.press("Space")
      await booth.wait(2000)
      return booth.wadeIn()
    },

    // The headphones lag by `ms`, and the browser knows. This goes before the first sound.
    reportLag(ms) {
      Object.assign(audio, Object.assign(latency, { baseLatency: 0, outputLatency: ms / 1000 }))
    },

    // Once it's asked to wake, it takes `ms` to do so.
    putSoundToSleep(ms = 0) {
      wakingMs = ms
      state = "suspended"
    },

    async record(perform) {
      while (!document.querySelector("main")) await booth.wait(frameMs)
      const marks = await perform()
      carryOn()
      const buffer = await rendering
      const length = renderedMs * sampleRate / 1000
      const [left, right] = [0, 1].map(ear => buffer.getChannelData(ear).slice(0, length).join())
      const start = audioStart + 1000 * (latency.baseLatency + latency.outputLatency)
      return { marks, sound: { left, right, sampleRate, start } }
    },
  }
}
