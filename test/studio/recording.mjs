// What reached each ear. Times are in milliseconds, on the page's clock.
import assert from "node:assert/strict"

export class Recording {
  constructor({ left, right, sampleRate, start }) {
    const read = samples => Float32Array.from(samples.split(","))
    this.ears = { left: read(left), right: read(right) }
    this.ears.both = this.ears.left.map((sample, i) => (sample + this.ears.right[i]) / 2)
    this.samplesPerMs = sampleRate / 1000
    this.start = start
  }

  samples(from, ms, ear) {
    const first = Math.round((from - this.start) * this.samplesPerMs)
    const end = first + ms * this.samplesPerMs
    assert(first >= 0 && end <= this.ears[ear].length, "that time wasn't recorded")
    return this.ears[ear].subarray(first, end)
  }

  // Full scale is 1.
  peak(from, ms, ear = "both") {
    return this.samples(from, ms, ear).reduce((most, it) => Math.max(most, Math.abs(it)), 0)
  }

  // When the sound first reaches a third of its peak, within 200 ms of `time`.
  onsetNear(time) {
    const threshold = this.peak(time - 200, 400) / 3
    const first = this.samples(time - 200, 400, "both").findIndex(it => Math.abs(it) > threshold)
    return time - 200 + first / this.samplesPerMs
  }

  // The amplitude of one pitch, over the tenth of a second after `from`.
  level(hz, from, ear = "both") {
    const samples = this.samples(from, 100, ear)
    const turn = 2 * Math.PI * hz / (1000 * this.samplesPerMs)
    const along = wave => samples.reduce((sum, sample, i) => sum + sample * wave(turn * i), 0)
    return 2 * Math.hypot(along(Math.cos), along(Math.sin)) / samples.length
  }

  // The same for all the pitches in a band, which suits a glide or a hiss.
  bandLevel([lowHz, highHz], from, ear = "both") {
    let power = 0
    for (let hz = lowHz; hz <= highHz; hz += 10) power += this.level(hz, from, ear) ** 2
    return Math.sqrt(power)
  }
}
