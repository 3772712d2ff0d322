#!/usr/bin/env node
// Restarts Chromium's graphics process under the game, and compares its pictures before and after.
import assert from "node:assert/strict";
import { openGame, until } from "./chromium.mjs";

// This runs in the page.
function prelude() {
  window.pens = new Set();
  const getContext = HTMLCanvasElement.prototype.getContext;
  HTMLCanvasElement.prototype.getContext = function (...given) {
    const pen = getContext.apply(this, given);
    pens.add(pen);
    return pen;
  };

  const createObjectURL = URL.createObjectURL;
  URL.createObjectURL = file => createObjectURL(window.saved = file);

  window.shown = () => new Promise(done => document.querySelector("canvas").toBlob(done));
  window.next = name => new Promise(done => document.querySelector("canvas").addEventListener(name, done));
  window.aSecond = () => new Promise(done => setTimeout(() => requestAnimationFrame(done), 1000));

  window.pixelsOf = async file => {
    const picture = await createImageBitmap(file);
    const pen = new OffscreenCanvas(picture.width, picture.height).getContext("2d", { willReadFrequently: true });
    pen.drawImage(picture, 0, 0);
    return pen.getImageData(0, 0, picture.width, picture.height).data;
  };

  // The edges of shapes may be smoothed differently, if the browser gives up on its GPU.
  window.countChanged = async file => {
    const after = await pixelsOf(file);
    if (after.length != before.length) return after.length;
    return after.filter((channel, at) => Math.abs(channel - before[at]) > 100).length;
  };
}

const tab = await openGame(`(${prelude})()`);

// The game stands still behind the instructions, so that every pixel can be compared.
async function standStill() {
  await tab.run(`document.querySelector("[aria-label='How to play']").click()`);
  await tab.run(`aSecond().then(shown).then(pixelsOf).then(pixels => { window.before = pixels })`);
  const light = await tab.run(`before.filter(channel => channel > 150).length / before.length`);
  assert.ok(light > 0.8, "there's no parchment");
}

async function write(keys) {
  await tab.click("Back to the page");
  await until("the desk", () => tab.run(`document.activeElement.id == "desk"`));
  await tab.type(keys);
  await standStill();
}

async function restartGraphics() {
  await tab.run(`void (window.restored = next("contextrestored"))`);
  await tab.browser("Browser.crashGpuProcess");
  await tab.run(`restored.then(aSecond)`);
}

async function expectWholePage(when) {
  assert.equal(await tab.run(`shown().then(countChanged)`), 0, `the page has changed ${when}`);
}

async function expectWholePicture(when) {
  await until("the picture", () => tab.run(`window.saved != null`));
  assert.equal(await tab.run(`countChanged(saved)`), 0, `the picture isn't whole ${when}`);
  await tab.run(`window.saved = null`);
}

await tab.type("the cat/sat on/my book/");
await until("a print", () => tab.text("#prints-waiting li"));
await standStill();
await restartGraphics();
await expectWholePage("after a restart");

// A browser gives its canvases back one at a time, in no set order. So each one that the game has
// made is given back alone, blank and with a new pen. The next word then puts the hidden ones to use.
for (let i = 0; i < await tab.run(`pens.size`); i++) {
  await tab.run(`{
    const pen = [...pens][${i}];
    pen.reset();
    pen.canvas.dispatchEvent(new Event("contextrestored"));
    aSecond();
  }`);
  await expectWholePage(`after canvas ${i} came back`);
  await write("so ");
}

await write("/a/a/a/");

// A picture can be asked for before the canvas is back.
await tab.run(`void next("contextlost").then(() => document.querySelector(".colophon > :last-child").click())`);
await restartGraphics();
await expectWholePicture("during a restart");
await expectWholePage("after a second restart");
await tab.click("Save a picture");
await expectWholePicture("after a restart");

process.exit(0);
