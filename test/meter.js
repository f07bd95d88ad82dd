// leaving.py runs this before the page loads. It measures the page's sound as it plays, in real time.
{
  const pause = (ms) => new Promise((resolve) => setTimeout(resolve, ms));
  let meter;

  const connect = AudioNode.prototype.connect;
  AudioNode.prototype.connect = function (target) {
    if (!(target instanceof AudioDestinationNode)) return connect.call(this, target);
    if (meter?.context !== this.context) {
      meter = new AnalyserNode(this.context);
      connect.call(meter, target);
    }
    return connect.call(this, meter);
  };

  window.meter = {
    // Returns the loudest sample in this many seconds of sound.
    async peak(seconds) {
      const { context } = meter;
      await context.resume();
      // Until then, the meter still holds older sound.
      const start = context.currentTime + 0.1;
      const samples = new Float32Array(meter.fftSize);
      let peak = 0;
      while (context.currentTime < start + seconds) {
        await pause(10);
        if (context.currentTime < start) continue;
        meter.getFloatTimeDomainData(samples);
        peak = Math.max(peak, ...samples.map(Math.abs));
      }
      return peak;
    },
  };
}
