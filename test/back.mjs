#!/usr/bin/env node
// Back wakes a page without loading it, which has missed whatever was saved meanwhile.
import assert from "node:assert/strict";
import { inChromium } from "./lib/chromium.mjs";

const notice = "This is a shared position.";

await inChromium([], async (tab) => {
  await tab.visit("?p=s4.RRR.30f78626");
  await tab.shows(".deck [role=status]", notice);
  await tab.run("window.isFirstPage = true");
  await tab.visit("?shore=4");
  await tab.press("RRRRRRR");
  await tab.shows(".score strong", "10 pulls");

  await tab.run("history.back()");
  await tab.shows(".score strong", "3 pulls");
  assert(await tab.run("window.isFirstPage"), "the page was loaded again, and not woken");
  await tab.shows(".deck [role=status]", `${notice} Playing on replaces your own game on this shore.`);
  await tab.visit("?shore=4");
  await tab.shows(".score strong", "10 pulls");
});
