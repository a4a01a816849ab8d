// Plays tones through Web Audio.
import browser
import random
import ./tone { Tone }

// An exponential fade can't reach zero, so it ends at this fraction of the tone's gain.
const faded = 0.002

pub type Synth {
  context: AudioContext,
  noise: AudioBuffer,
  room: AudioNode,
  // Every tone passes through this, so replacing it drops those that are still to come.
  bus: GainNode,
  // The audio clock less the page's, in seconds.
  skew: F64 = 0.0,
}

pub fn Synth.new() -> Synth {
  context = AudioContext(latency_hint: :interactive)
  room = open_air(context)
  Synth { context, room, noise: noise_buffer(context, 2.0, 0.0), bus: bus_into(room) }
}

fn bus_into(room: AudioNode) -> GainNode {
  bus = GainNode(room.context)
  bus.connect(room)
  bus
}

// A little echo off the water, and then a limiter for when many notes land together.
fn open_air(context: AudioContext) -> AudioNode {
  input = GainNode(context, gain: 0.7)
  limiter = DynamicsCompressorNode(context, threshold: -9, knee: 6, ratio: 16, attack: 0.002)
  echo = ConvolverNode(context, buffer: noise_buffer(context, 2.4, 6.0))
  softener = BiquadFilterNode(context, type: :lowpass, frequency: 3200)
  input.connect(limiter).connect(context.destination)
  input.connect(softener).connect(echo).connect(GainNode(context, gain: 0.45)).connect(limiter)
  input
}

fn noise_buffer(context: AudioContext, seconds: F64, fade: F64) -> AudioBuffer {
  length = (seconds * context.sample_rate).to_int_clamped(1, 1_000_000)
  buffer = context.create_buffer(2, length, context.sample_rate)
  for channel in 0..2 {
    var hiss = random.new(channel)
    samples = List.filled_by(
      length,
      i => F32((hiss.float() * 2.0 - 1.0) * (-fade * F64(i) / F64(length)).exp()),
    )
    buffer.copy_to_channel(Float32Array(samples), channel)
  }

  buffer
}

// The seconds between a tone's start and its being heard.
pub fn Synth.latency(self) -> F64 {
  output = if @context.supports("outputLatency") { @context.output_latency } else { 0.0 }
  @context.base_latency + output
}

// When to start a tone for it to be heard at `page_time`. The audio clock moves in steps, so the
// skew is only corrected once it's clearly wrong, or the beat would wobble.
fn Synth.audio_time(edit self, page_time: F64) -> F64 {
  skew = @context.current_time - @latency() - window.performance.now() / 1000.0
  if (skew - @skew).abs() > 0.03 { @skew = skew }
  max(page_time / 1000.0 + @skew, @context.current_time)
}

pub fn Synth.play(edit self, tones: [Tone], page_time: F64) {
  start = @audio_time(page_time)
  for tone in tones { @start_tone(tone, start + tone.delay) }
}

fn Synth.start_tone(self, tone: Tone, start: F64) {
  end = start + tone.seconds()
  (source, pitch, output) = @source_for(tone)
  pitch.set_value_at_time(tone.hz, start)
  if tone.glide != 1.0 {
    pitch.exponential_ramp_to_value_at_time(tone.hz * tone.glide, end)
  }

  envelope = GainNode(@context, gain: 0, channel_count: 1, channel_count_mode: :explicit)
  envelope.gain.set_value_at_time(0, start)
  envelope.gain.linear_ramp_to_value_at_time(tone.gain, start + tone.attack)
  envelope.gain.set_value_at_time(tone.gain, start + tone.attack + tone.hold)
  envelope.gain.exponential_ramp_to_value_at_time(tone.gain * faded, end)

  output.connect(envelope).connect(StereoPannerNode(@context, pan: tone.pan)).connect(@bus)
  source.start(start)
  source.stop(end)
}

// The node to start, the parameter that sets its pitch, and the node that it's heard from.
fn Synth.source_for(self, tone: Tone) -> (AudioScheduledSourceNode, AudioParam, AudioNode) {
  match tone.wave {
    :sine | :triangle => {
      plain = OscillatorNode(@context, type: if tone.wave == :sine { :sine } else { :triangle })
      (plain, plain.frequency, plain)
    }
    :voice(formant_hz) => {
      buzz = OscillatorNode(@context, type: :sawtooth)
      throat = BiquadFilterNode(@context, type: :lowpass, frequency: formant_hz, q: 6)
      (buzz, buzz.frequency, buzz.connect(throat))
    }
    :noise => {
      hiss = AudioBufferSourceNode(@context, buffer: @noise, loop_value: true)
      band = BiquadFilterNode(@context, type: :bandpass, q: 1.3)
      (hiss, band.frequency, hiss.connect(band))
    }
  }
}

pub fn Synth.hush(edit self) {
  @bus.gain.set_target_at_time(0, @context.current_time, 0.03)
  @bus = bus_into(@room)
}

// A browser may put the sound to sleep, as a phone does for a call.
pub fn Synth.wake(self) {
  if @context.state != :running {
    await @context.resume() catch _ {}
  }
}
