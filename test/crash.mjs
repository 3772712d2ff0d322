#!/usr/bin/env node
// Kills Chromium soon after a page has earned its stars, and opens the game again.
import assert from "node:assert/strict";
import { setTimeout as sleep } from "node:timers/promises";
import { kill, openGame, until } from "./chromium.mjs";

// Each line is "the cat is lazy" with two capitals. The last leaves the cat no room, and awaits Enter.
const lines = [0, 18, 36, 54, 72, 90, 108];
const words = [[0, "the"], [4, "cat"], [8, "is"], [11, "lazy"]];
const page = {
  folio: "lauds",
  written: lines.flatMap(line => words.map(([column, text]) => ({ start: line + column, text }))),
  prints: lines.flatMap(line => [5, 12].map(column => ({ square: line + column, letter: 97 }))),
  quill: 124,
  typed: "",
  cheeses: 3,
};
const kept = JSON.stringify({ page, changed_at: "2020-01-01T00:00:00Z" });

let tab = await openGame(`localStorage["stet-account/:unsent/cat-helps-write.page"] = '${kept}'`);
await tab.type("/");
assert.equal(await tab.text("#best"), "Your best at Lauds is 152 points.");
await tab.click("On to Terce");
await until("Terce", async () => await tab.text("#lines li") == "");
await tab.type("the ");
await sleep(3000);
kill();

tab = await openGame();
await until("the page", async () => await tab.text("#lines li") == "the");
assert.equal(await tab.text("[aria-current=true]"), "Terce☆☆☆");
assert.equal(await tab.text("#stars-lauds"), "★★★");
await tab.type("/a/a/a/a/a/a/");
await tab.click("Lauds★★★");
await until("Lauds", async () => await tab.text("#lines li") == "");
await tab.type("a/a/a/a/a/a/a/");
assert.equal(await tab.text("#best"), "Your best at Lauds is 152 points.");

process.exit(0);
