// Watches the page's canvases through a reset of the browser's graphics.
const resets = (() => {
  const canvases = () => [...document.querySelectorAll("canvas")];
  const restored = new Set();
  window.addEventListener("contextrestored", (event) => restored.add(event.target), true);

  return {
    watch: () => restored.clear(),
    haveAllRecovered: () => canvases().every((canvas) => restored.has(canvas)),

    // A hash of each canvas's pixels, or null if it's blank. This reads a copy, since Chromium takes
    // a canvas off the GPU if it's read.
    pictures: () =>
      canvases().map((canvas) => {
        const pen = new OffscreenCanvas(canvas.width, canvas.height).getContext("2d");
        pen.drawImage(canvas, 0, 0);
        const { data } = pen.getImageData(0, 0, canvas.width, canvas.height);
        return data.some(Boolean) ? data.reduce((hash, byte) => (hash * 31 + byte) | 0, 0) : null;
      }),
  };
})();
