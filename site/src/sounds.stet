// The game's noises, which are all made from tones and filtered hiss.
import browser
import random
import ./saving

data Speaker { context: AudioContext, hiss: AudioBuffer, output: GainNode }

// A browser allows sound only after a click or a key press, so this is made for the first noise.
var made: Speaker? = none

fn speaker() -> Speaker? {
  if saving.is_muted or not window.supports("AudioContext") { return none }
  if @made is none {
    context = AudioContext()
    hiss = AudioBuffer(length: 44_100, sample_rate: 44_100)
    var rng = random.new(1)
    hiss.copy_to_channel(Float32Array(List.filled_by(44_100, _ => F32(2.0 * rng.float() - 1.0))), 0)
    @made = Speaker { context, hiss, output: output_to(context) }
  }

  @made
}

fn output_to(context: AudioContext) -> GainNode {
  output = GainNode(context)
  output.connect(context.destination)
  output
}

// If the browser stops the sound, it saves the rest for when it starts again. So that's unplugged.
task drop_interrupted_sounds {
  run while @made is not none

  loop {
    context = @made?.context else return
    _ = await context.next_statechange()
    if context.state != :running and edit @made is some(stopped) {
      stopped.output.disconnect()
      stopped.output = output_to(context)
    }
  }
}

// A crack's length is in seconds.
pub type Sound = notch | scrape | crack(length: F64) | cheer | grumble

// A browser that allows a sound may still take a moment to start.
const longest_start = 100ms

// Nothing is handed to a browser that isn't playing, since it would be queued for when it is.
pub action play(sound: Sound) {
  restart if running

  context = speaker()?.context else return
  if context.state != :running {
    due = Clock.monotonic()
    await context.resume() catch _ { return }
    if Clock.monotonic() - due > longest_start or context.state != :running { return }
  }

  playing = speaker() else return
  match sound {
    :notch => playing.rasp(2400.0, volume: 0.12, length: 0.025)
    :scrape => playing.rasp(4200.0 + F64(Random.below(2400)), volume: 0.14, length: 0.09)
    :crack(length) => playing.crack(length)
    :cheer => playing.cheer()
    :grumble => playing.grumble()
  }
}

// The ticks come closer together as the crack runs, and then the slab gives way.
fn Speaker.crack(self, length: F64) {
  for tick in 0..14 {
    delay = length * (F64(tick) / 14.0).sqrt()
    @rasp(2600.0 + F64(Random.below(3000)), volume: 0.3, length: 0.02, delay: delay)
  }

  @rasp(1900.0, volume: 1.0, length: 0.14, delay: length)
  @tone(150.0, volume: 0.35, length: 0.12, delay: length)
}

fn Speaker.cheer(self) {
  for index, pitch in [523.25, 659.25, 783.99, 1046.5] {
    @tone(pitch, volume: 0.16, length: 0.9, delay: 0.11 * F64(index))
  }
}

fn Speaker.grumble(self) {
  @tone(196.0, volume: 0.2, length: 0.3)
  @tone(155.56, volume: 0.2, length: 0.55, delay: 0.2)
}

fn Speaker.tone(self, pitch: F64, volume: F64 = 0.2, length: F64 = 0.2, delay: F64 = 0.0) {
  start = @context.current_time + delay
  source = OscillatorNode(@context, frequency: pitch, type: :triangle)
  source.connect(@fade(volume, start, length))
  source.start(start)
  source.stop(start + length)
}

fn Speaker.rasp(self, pitch: F64, volume: F64 = 0.2, length: F64 = 0.2, delay: F64 = 0.0) {
  start = @context.current_time + delay
  source = AudioBufferSourceNode(@context, buffer: @hiss)
  filter = BiquadFilterNode(@context, frequency: pitch, type: :bandpass)
  source.connect(filter)
  filter.connect(@fade(volume, start, length))
  source.start(start, F64(Random.below(80)) / 100.0, length)
}

fn Speaker.fade(self, volume: F64, start: F64, length: F64) -> GainNode {
  fader = GainNode(@context)
  fader.gain.set_value_at_time(volume, start)
  fader.gain.exponential_ramp_to_value_at_time(0.001, start + length)
  fader.connect(@output)
  fader
}
