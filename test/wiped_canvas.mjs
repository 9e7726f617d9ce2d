#!/usr/bin/env node
// A browser restores each canvas on its own, on the page or off it. So whichever one is wiped, as a
// restored one is, and whatever the page is showing, the picture has to come back.
import assert from "node:assert/strict";
import { inChromium } from "./lib/chromium.mjs";
import { look, open, openEditor } from "./lib/picture.mjs";

await inChromium([], async (tab) => {
  const source = `
    window.pens = new Set();
    const { getContext } = HTMLCanvasElement.prototype;
    HTMLCanvasElement.prototype.getContext = function (...options) {
      const pen = getContext.apply(this, options);
      pens.add(pen);
      return pen;
    };`;
  await tab.send("Page.enable");
  await tab.send("Page.addScriptToEvaluateOnNewDocument", { source });
  await open(tab, 390, 2);

  const screens = {
    "a game": () => tab.press("LR"),
    "a win from above": () => tab.press("vLRR"),
    "the editor": () => openEditor(tab),
  };
  for (const [screen, show] of Object.entries(screens)) {
    await show();
    const before = await look(tab);
    const count = await tab.run("pens.size");
    assert(count > 0);
    for (let i = 0; i < count; i++) {
      await tab.run(`{
        const pen = [...pens][${i}];
        pen.canvas.dispatchEvent(new Event("contextlost"));
        pen.reset();
        pen.canvas.dispatchEvent(new Event("contextrestored"));
      }`);
      assert(await look(tab) === before, `${screen} didn't come back after canvas ${i} was wiped`);
    }
  }
});
