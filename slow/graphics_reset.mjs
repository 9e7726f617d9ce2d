#!/usr/bin/env node
// Crashes Chromium's graphics process, which wipes every canvas, and sees the picture come back.
// It needs the built site's folder in SITE.
import assert from "node:assert/strict";
import { inChromium } from "../test/lib/chromium.mjs";
import { look, looksLike, open, openEditor } from "../test/lib/picture.mjs";

// Only a canvas that's on the GPU is lost with it.
const onGpu = [
  "--enable-gpu", "--use-angle=swiftshader", "--ignore-gpu-blocklist", "--enable-unsafe-swiftshader",
  "--enable-gpu-rasterization",
];

async function resetGraphics(tab, sendToBrowser) {
  await tab.run(`document.querySelector("canvas").oncontextrestored = () => { window.isRestored = true }`);
  await sendToBrowser("Browser.crashGpuProcess");
  await tab.until("window.isRestored");
}

for (const [width, pixelRatio] of [[1280, 1], [390, 2]]) {
  await inChromium(onGpu, async (tab, sendToBrowser) => {
    await open(tab, width, pixelRatio);
    await tab.press("LR");
    const afterPulls = await look(tab);
    await tab.press("zz");
    const atStart = await look(tab);

    await resetGraphics(tab, sendToBrowser);
    assert(await looksLike(tab, atStart), `at ${width} wide, the picture didn't come back`);
    await tab.press("LR");
    assert(await looksLike(tab, afterPulls), `at ${width} wide, the picture is wrong after two pulls`);
    await tab.press("LRR");
    await tab.shows(".result p", "Home in 5 pulls. It can't be done in fewer.");
  });
}

await inChromium(onGpu, async (tab, sendToBrowser) => {
  await open(tab, 1280, 1);
  await openEditor(tab);
  const [before, draft] = [await look(tab), await tab.run("JSON.stringify(localStorage)")];
  await resetGraphics(tab, sendToBrowser);
  assert(await looksLike(tab, before), "the editor's picture didn't come back");
  assert.equal(await tab.run("JSON.stringify(localStorage)"), draft);
});
