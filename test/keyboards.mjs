#!/usr/bin/env node
import assert from "node:assert/strict";
import { test } from "node:test";
import { race } from "./chromium.mjs";

const [anticlockwise, clockwise] = [15, -15];

// Each stroke is a key's place, what it types, and how far the nib turns in the next 100 ms.
const layouts = {
  AZERTY: [
    ["down", "KeyQ", "a", anticlockwise],
    ["down", "KeyA", "q", anticlockwise],
    ["up", "KeyQ", "a", anticlockwise],
    ["down", "KeyQ", "A", anticlockwise],
    ["up", "KeyA", "q", anticlockwise],
    ["up", "KeyQ", "a", 0],
  ],
  Dvorak: [
    ["down", "KeyH", "d", clockwise],
    ["down", "ShiftLeft", "Shift", clockwise],
    ["up", "KeyH", "D", 0],
    ["up", "ShiftLeft", "Shift", 0],
  ],
  Russian: [["down", "KeyA", "ф", anticlockwise], ["up", "KeyA", "ф", 0]],
  Neo: [["down", "KeyD", "a", anticlockwise], ["up", "KeyD", "a", 0]],
  US: [["down", "KeyQ", "q", 0], ["down", "KeyD", "d", clockwise], ["up", "KeyQ", "q", clockwise]],
};

async function turn_in_100_ms(player) {
  const before = player.seen.angle;
  await player.wait(100);
  return Math.round(player.seen.angle - before) + 0;
}

for (const [layout, strokes] of Object.entries(layouts)) {
  await test(`A and D twist with the ${layout} layout`, () => race(1280, 800, async player => {
    for (const [way, code, key, turn] of strokes) {
      await player.send("Input.dispatchKeyEvent", { type: way == "down" ? "keyDown" : "keyUp", code, key });
      assert.equal(await turn_in_100_ms(player), turn, `after ${key} goes ${way}`);
    }
  }));
}

await test("a finger goes on twisting when a stylus passes over its button", () => race(1280, 800, async player => {
  const [stylus, finger] = [player.mouse("pen"), player.finger()];
  const button = await player.middle_of("Twist clockwise");
  await finger.down(button);
  await stylus.move(button);
  await stylus.move(player.pixel_of(0));
  assert.equal(await turn_in_100_ms(player), clockwise);
  await finger.up();
  assert.equal(await turn_in_100_ms(player), 0);
}));
