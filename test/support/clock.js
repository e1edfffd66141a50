// Gives the page its frames only from `runUntil`, so a slow machine runs the same race as a fast
// one. Times are in milliseconds from the page's opening. The page's timers still keep real time.
const clock = (() => {
  const frameLength = 20;
  const waiting = new Map();
  let [now, lastRequest] = [0, 0];

  window.requestAnimationFrame = (callback) => {
    waiting.set(++lastRequest, callback);
    return lastRequest;
  };
  window.cancelAnimationFrame = (request) => waiting.delete(request);

  return {
    now: () => now,

    async runUntil(time) {
      for (; now <= time; now += frameLength) {
        const callbacks = [...waiting.values()];
        waiting.clear();
        for (const callback of callbacks) callback(now);
        await new Promise((resume) => setTimeout(resume));
      }
    },
  };
})();
