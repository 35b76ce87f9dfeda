// Every sound is made on the spot, from tones and noise.
import browser
import storage
import ./rules/cues { Cue }

data Speaker { context: AudioContext, hiss: GainNode }

// A tone slides from one pitch to another as it fades.
data Tone { from: F64, to: F64, seconds: F64, volume: F64, delay: F64 = 0.0 }

var speaker: Speaker? = none

live saved_mute = storage.slot("muted", false)
pub live is_muted = @saved_mute.value

pub fn toggle_mute() { @saved_mute.set(not @is_muted) }

// A browser allows sound only after a click or a key press, so call this from one.
pub fn wake() {
  if @speaker is not none or not window.supports("AudioContext") { return }
  context = AudioContext()
  noise = AudioBufferSourceNode(context, buffer: white_noise(context), loop_value: true)
  filter = BiquadFilterNode(context, type: :bandpass, frequency: 1500.0)
  hiss = GainNode(context, gain: 0.0)
  noise.connect(filter)
  filter.connect(hiss)
  hiss.connect(context.destination)
  noise.start()
  @speaker = Speaker { context, hiss }
}

fn white_noise(context: AudioContext) -> AudioBuffer {
  samples = Random.bytes(22_050).map(byte => F32(byte) / 128.0 - 1.0)
  buffer = context.create_buffer(1, samples.size, 22_050)
  buffer.copy_to_channel(samples, 0)
  buffer
}

// Breathing in hisses, and breathing out gurgles. `liters` is negative for a breath out.
pub fn play_breath(liters: F64, ms: Int) {
  require ms > 0

  out = @speaker else return
  if @is_muted { return }

  // The hiss dies away unless it's renewed, so it stops whenever the dive does.
  now = out.context.current_time
  out.hiss.gain.cancel_scheduled_values(now)
  out.hiss.gain.set_target_at_time(max(liters, 0.0) / F64(ms) * 45.0, now, 0.04)
  out.hiss.gain.set_target_at_time(0.0, now + 0.15, 0.04)

  if F64(Random.below(100)) < -liters * 1400.0 {
    pitch = 180.0 + F64(Random.below(320))
    play_tone(Tone { from: pitch, to: pitch * 2.0, seconds: 0.09, volume: 0.07 })
  }
}

pub fn play(cue: Cue) {
  match cue {
    :shutter => play_run([659.0, 880.0, 1319.0], 0.09, 0.9)
    :smash => play_run([3100.0, 2300.0, 3700.0, 1900.0], 0.04, 0.15)
    :thud => play_tone(Tone { from: 140.0, to: 50.0, seconds: 0.35, volume: 0.4 })
    :creak => play_tone(Tone { from: 70.0, to: 260.0, seconds: 1.6, volume: 0.35 })
  }
}

fn play_run(pitches: [F64], gap: F64, seconds: F64) {
  for index, pitch in pitches {
    play_tone(Tone { from: pitch, to: pitch, seconds, volume: 0.09, delay: F64(index) * gap })
  }
}

fn play_tone(tone: Tone) {
  context = @speaker?.context else return
  if @is_muted { return }
  start = context.current_time + tone.delay
  end = start + tone.seconds
  voice = OscillatorNode(context)
  voice.frequency.set_value_at_time(tone.from, start)
  voice.frequency.exponential_ramp_to_value_at_time(tone.to, end)
  fade = GainNode(context)
  fade.gain.set_value_at_time(tone.volume, start)
  fade.gain.exponential_ramp_to_value_at_time(0.001, end)
  voice.connect(fade)
  fade.connect(context.destination)
  voice.start(start)
  voice.stop(end)
}
