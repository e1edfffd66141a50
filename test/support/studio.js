// Records what a page sends to the browser's output. The page gets its frames only from `runUntil`,
// and the browser's own audio engine renders to a tape, so a slow machine records the same sound.
const studio = (() => {
  const [tapeLength, frameLength, samplesAMillisecond] = [8000, 20, 32];
  const waiting = new Map();
  let [now, lastRequest, tape] = [0, 0, null];

  window.requestAnimationFrame = (callback) => {
    waiting.set(++lastRequest, callback);
    return lastRequest;
  };
  window.cancelAnimationFrame = (request) => waiting.delete(request);
  window.AudioContext = class AudioContext extends OfflineAudioContext {
    constructor() {
      super(1, tapeLength * samplesAMillisecond, 1000 * samplesAMillisecond);
      tape = this;
    }

    get currentTime() {
      return now / 1000;
    }
  };

  return {
    async runUntil(time) {
      for (; now <= time; now += frameLength) {
        const callbacks = [...waiting.values()];
        waiting.clear();
        for (const callback of callbacks) callback(now);
        await new Promise((resume) => setTimeout(resume));
      }
    },

    async playBack(length) {
      const samples = (await tape.startRendering()).getChannelData(0);
      return [...samples.subarray(0, length * samplesAMillisecond)];
    },
  };
})();
