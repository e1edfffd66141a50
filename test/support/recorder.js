// Records what a page sends to the browser's output. The browser's own audio engine renders it to a
// tape that keeps time by clock.js, so a slow machine records the same sound.
const recorder = (() => {
  const [tapeLength, samplesAMillisecond] = [8000, 32];
  let tape = null;

  window.AudioContext = class AudioContext extends OfflineAudioContext {
    constructor() {
      super(1, tapeLength * samplesAMillisecond, 1000 * samplesAMillisecond);
      tape = this;
    }

    get currentTime() {
      return clock.now() / 1000;
    }
  };

  return {
    async playBack(length) {
      const samples = (await tape.startRendering()).getChannelData(0);
      return [...samples.subarray(0, length * samplesAMillisecond)];
    },
  };
})();
