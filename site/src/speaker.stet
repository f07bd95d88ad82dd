// Plays notes through Web Audio. It's behind a port, so that tests can hear what the page plays.
import browser
import random
import ./music { Chime, Note }
import ./synth { sample_rate }

pub port Speaker {
  // The notes' beats are counted from now.
  play(notes: [Note])

  // Drops the notes that haven't begun, and lets the others ring on.
  hush()

  // Cuts off all sound, even the echo.
  silence()
  set_muted(is_muted: Bool)
}

pub data WebSpeaker {}

pub WebSpeaker is Speaker {
  fn play(self, notes: [Note]) { schedule(notes) }
  fn hush(self) { drop_waiting() }
  fn silence(self) { replace_mixer() }
  fn set_muted(self, is_muted: Bool) {
    set_volume(if is_muted { 0.0 } else { 1.0 })
  }
}

// The volume comes last, so that muting silences the echo too.
data Mixer { context: AudioContext, input: GainNode, volume: GainNode }
data Scheduled { source: AudioBufferSourceNode, start: F64 }

// A browser allows sound only after a click or a key press, so this is made for the first note.
var mixer: Mixer? = none
var recordings = Map<Chime, AudioBuffer>()
var scheduled = List<Scheduled>()

fn open_mixer() -> Mixer? {
  if @mixer is none and window.supports("AudioContext") { @mixer = new_mixer(AudioContext()) }
  @mixer
}

fn new_mixer(context: AudioContext) -> Mixer {
  input = GainNode(context, gain: 0.65)
  limiter = DynamicsCompressorNode(context, threshold: -8, knee: 6)
  room = ConvolverNode(context, buffer: echo(context.sample_rate))
  room_level = GainNode(context, gain: 0.3)
  volume = GainNode(context)
  input.connect(limiter)
  input.connect(room)
  room.connect(room_level)
  room_level.connect(limiter)
  limiter.connect(volume)
  volume.connect(context.destination)
  Mixer { context, input, volume }
}

// Noise that dies away sounds like the echo of a room.
fn echo(rate: F64) -> AudioBuffer {
  length = 80_000
  buffer = AudioBuffer(length: length, number_of_channels: 2, sample_rate: rate)
  var rng = random.new(1)
  for channel in 0..2 {
    noise =
      List.filled_by(length, i => F32((rng.float() - 0.5) * (1.0 - F64(i) / F64(length)).pow(3.0)))
    buffer.copy_to_channel(noise, channel)
  }

  buffer
}

fn recording(chime: Chime) -> AudioBuffer {
  if @recordings.get(chime) is some(known) { return known }

  samples = synth.samples(chime)
  buffer = AudioBuffer(length: samples.size, sample_rate: sample_rate)
  buffer.copy_to_channel(samples, 0)
  @recordings[chime] = buffer
  buffer
}

// The audio clock keeps the rhythm steady, however busy the page is.
fn schedule(notes: [Note]) {
  output = open_mixer() else return
  wake(output.context)

  // Making these takes a moment, so it's done before the clock is read.
  var buffers = List<AudioBuffer>()
  for note in notes { buffers.push(recording(note.chime)) }

  now = output.context.current_time
  @scheduled.retain(sound => sound.start > now)
  for i, note in notes {
    source = AudioBufferSourceNode(output.context, buffer: buffers[i])
    start = now + F64((music.beat_length * note.beat).ms()) / 1000.0
    source.connect(output.input)
    source.start(start)
    @scheduled.push(Scheduled { source, start })
  }
}

// A phone suspends the sound when its browser is put away. If it won't resume, the game is silent.
action wake(context: AudioContext) {
  restart if running

  await context.resume() catch _ {}
}

fn drop_waiting() {
  output = @mixer else return
  for sound in @scheduled {
    if sound.start > output.context.current_time { sound.source.stop() }
  }

  @scheduled.clear()
}

// An echo can't be stopped, so the mixer that holds it is unplugged.
fn replace_mixer() {
  output = copy @mixer else return
  output.volume.disconnect()
  @mixer = new_mixer(output.context)
}

fn set_volume(level: F64) {
  output = open_mixer() else return
  output.volume.gain.value = level
}
