// Compares what a tab shows with what it showed before, while the sea is kept still.

export async function open(tab, width, deviceScaleFactor) {
  await tab.send("Emulation.setDeviceMetricsOverride", { width, height: 800, deviceScaleFactor, mobile: false });
  await tab.send("Emulation.setEmulatedMedia", { features: [{ name: "prefers-reduced-motion", value: "reduce" }] });
  await tab.visit("?shore=1");
}

// Takes a picture after a second, or after five frames on a machine that's too busy to paint them.
export async function look(tab) {
  await tab.run(`(async () => {
    const second = new Promise((resolve) => setTimeout(resolve, 1000));
    for (let frame = 0; frame < 5; frame++) await new Promise(requestAnimationFrame);
    await second;
  })()`);
  return (await tab.send("Page.captureScreenshot")).data;
}

// Once its graphics are reset, Chromium rounds some colors the other way, so each may be off by 1.
export async function looksLike(tab, before) {
  return tab.run(`(async () => {
    const [a, b] = await Promise.all(["${before}", "${await look(tab)}"].map(async (png) => {
      const image = await createImageBitmap(new Blob([Uint8Array.from(atob(png), (it) => it.charCodeAt())]));
      const pen = new OffscreenCanvas(image.width, image.height).getContext("2d", { willReadFrequently: true });
      pen.drawImage(image, 0, 0);
      return pen.getImageData(0, 0, image.width, image.height).data;
    }));
    return a.every((level, i) => Math.abs(level - b[i]) <= 1);
  })()`);
}

export async function openEditor(tab) {
  await tab.run(`document.querySelector("[aria-label=Shores]").click()`);
  await tab.until(`document.querySelector(".shores footer button:last-child").click() ?? true`);
  await tab.shows(".score strong", "Par 5");
}
