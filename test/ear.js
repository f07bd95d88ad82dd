// speaker.py runs this before the page loads. The page's sound still goes through Chromium's own
// Web Audio, but onto a tape, whose clock moves only when the test says so.
{
  const rate = 48000;
  const tapeSeconds = 10;
  const sources = [];
  let context, rendering, tape;
  let isAwake = false;

  window.AudioContext = class extends OfflineAudioContext {
    constructor() {
      if (context) throw new Error("The page made a second AudioContext.");
      super(2, tapeSeconds * rate, rate);
      context = this;
    }

    async resume() {
      isAwake = true;
    }
  };

  const start = AudioBufferSourceNode.prototype.start;
  AudioBufferSourceNode.prototype.start = function (when = 0, ...rest) {
    sources.push({ when, buffer: this.buffer });
    start.call(this, when, ...rest);
  };

  function roll() {
    if (rendering) OfflineAudioContext.prototype.resume.call(context);
    else rendering = context.startRendering();
  }

  function excerpt(buffer, channel, from, to) {
    return buffer.getChannelData(channel).subarray(from * buffer.sampleRate, to * buffer.sampleRate);
  }

  // Returns the amplitude of a MIDI pitch between two times, which are in seconds.
  function strength(buffer, pitch, from, to) {
    const turn = (2 * Math.PI * 440 * 2 ** ((pitch - 69) / 12)) / buffer.sampleRate;
    const samples = excerpt(buffer, 0, from, to);
    let [x, y] = [0, 0];
    samples.forEach((sample, i) => {
      // Fading the ends keeps one pitch from leaking into another.
      const faded = sample * (1 - Math.cos((2 * Math.PI * i) / samples.length));
      x += faded * Math.cos(turn * i);
      y += faded * Math.sin(turn * i);
    });
    return (2 * Math.hypot(x, y)) / samples.length;
  }

  function pitchOf(buffer) {
    const strengths = Array.from({ length: 100 }, (_, pitch) => strength(buffer, pitch, 0, 0.25));
    return strengths.indexOf(Math.max(...strengths));
  }

  window.ear = {
    isAwake: () => isAwake,
    putToSleep: () => void (isAwake = false),
    scheduled: () => sources.map(({ when, buffer }) => [Math.round(when * 1000), pitchOf(buffer)]),

    async playUntil(seconds) {
      const paused = context.suspend(seconds);
      roll();
      await paused;
    },

    async playToEnd() {
      roll();
      tape = await rendering;
    },

    // These two read the tape, so they come after playToEnd.
    strength: (pitch, from, to) => strength(tape, pitch, from, to),
    peak(from, to) {
      const louder = (peak, sample) => Math.max(peak, Math.abs(sample));
      return Math.max(...[0, 1].map((side) => excerpt(tape, side, from, to).reduce(louder, 0)));
    },
  };
}
