#!/usr/bin/env node
// When the browser resets its graphics, it wipes every canvas. These compare the window afterward
// with the same one before. The sea is kept still, so the two are the same to the pixel.
import assert from "node:assert/strict";
import { inChromium } from "./lib/chromium.mjs";

// Only a canvas that's on the GPU is lost with it.
const onGpu = [
  "--enable-gpu", "--use-angle=swiftshader", "--ignore-gpu-blocklist", "--enable-unsafe-swiftshader",
  "--enable-gpu-rasterization",
];

async function open(tab, width, deviceScaleFactor) {
  await tab.send("Emulation.setDeviceMetricsOverride", { width, height: 800, deviceScaleFactor, mobile: false });
  await tab.send("Emulation.setEmulatedMedia", { features: [{ name: "prefers-reduced-motion", value: "reduce" }] });
  await tab.visit("?shore=1");
}

// Takes a picture after a second, or after five frames on a machine that's too busy to paint them.
async function look(tab) {
  await tab.run(`(async () => {
    const second = new Promise((resolve) => setTimeout(resolve, 1000));
    for (let frame = 0; frame < 5; frame++) await new Promise(requestAnimationFrame);
    await second;
  })()`);
  return (await tab.send("Page.captureScreenshot")).data;
}

async function openEditor(tab) {
  await tab.run(`document.querySelector("[aria-label=Shores]").click()`);
  await tab.until(`document.querySelector(".shores footer button:last-child").click() ?? true`);
  await tab.shows(".score strong", "Par 5");
}

async function resetGraphics(tab, sendToBrowser) {
  await tab.run(`document.querySelector("canvas").oncontextrestored = () => { window.isRestored = true }`);
  await sendToBrowser("Browser.crashGpuProcess");
  await tab.until("window.isRestored");
}

for (const [width, pixelRatio] of [[1280, 1], [390, 2]]) {
  await inChromium(onGpu, async (tab, sendToBrowser) => {
    await open(tab, width, pixelRatio);
    await tab.press("LR");
    const afterPulls = await look(tab);
    await tab.press("zz");
    const atStart = await look(tab);

    await resetGraphics(tab, sendToBrowser);
    assert(await look(tab) === atStart, `at ${width} wide, the picture didn't come back`);
    await tab.press("LR");
    assert(await look(tab) === afterPulls, `at ${width} wide, the picture is wrong after two pulls`);
    await tab.press("LRR");
    await tab.shows(".result p", "Home in 5 pulls. It can't be done in fewer.");
  });
}

await inChromium(onGpu, async (tab, sendToBrowser) => {
  await open(tab, 1280, 1);
  await openEditor(tab);
  const [before, draft] = [await look(tab), await tab.run("JSON.stringify(localStorage)")];
  await resetGraphics(tab, sendToBrowser);
  assert(await look(tab) === before, "the editor's picture didn't come back");
  assert.equal(await tab.run("JSON.stringify(localStorage)"), draft);
});

// A browser restores each canvas on its own, on the page or off it. So whichever one is wiped, as a
// restored one is, and whatever the page is showing, the picture has to come back.
await inChromium([], async (tab) => {
  const source = `
    window.pens = new Set();
    const { getContext } = HTMLCanvasElement.prototype;
    HTMLCanvasElement.prototype.getContext = function (...options) {
      const pen = getContext.apply(this, options);
      pens.add(pen);
      return pen;
    };`;
  await tab.send("Page.enable");
  await tab.send("Page.addScriptToEvaluateOnNewDocument", { source });
  await open(tab, 390, 2);

  const screens = {
    "a game": () => tab.press("LR"),
    "a win from above": () => tab.press("vLRR"),
    "the editor": () => openEditor(tab),
  };
  for (const [screen, show] of Object.entries(screens)) {
    await show();
    const before = await look(tab);
    const count = await tab.run("pens.size");
    assert(count > 0);
    for (let i = 0; i < count; i++) {
      await tab.run(`{
        const pen = [...pens][${i}];
        pen.canvas.dispatchEvent(new Event("contextlost"));
        pen.reset();
        pen.canvas.dispatchEvent(new Event("contextrestored"));
      }`);
      assert(await look(tab) === before, `${screen} didn't come back after canvas ${i} was wiped`);
    }
  }
});
