#!/usr/bin/env node
import assert from "node:assert/strict";
import { test } from "node:test";
import { race } from "./chromium.mjs";

const [alt, ctrl, meta] = [1, 2, 4];

const key = (player, type, letter, modifiers = 0) =>
  player.send("Input.dispatchKeyEvent", { type, code: `Key${letter.toUpperCase()}`, key: letter, modifiers });

async function angle_after_a_second(player) {
  await player.wait(1000, 20);
  return Math.round(player.seen.angle * 100) / 100;
}

await test("Enter on a twist button nudges the nib by 15°", () => race(1280, 800, async player => {
  for (const [way, angle] of [["clockwise", 25], ["anticlockwise", 40], ["anticlockwise", 55]]) {
    await player.evaluate(`document.querySelector("[aria-label='Twist ${way}']").focus()`);
    for (const type of ["keyDown", "keyUp"]) {
      await player.send("Input.dispatchKeyEvent", { type, code: "Enter", key: "Enter", text: "\r" });
    }

    assert.equal(await angle_after_a_second(player), angle);
  }
}));

await test("A and D cancel out, and D with Ctrl, Alt or Meta does nothing", () => race(1280, 800, async player => {
  for (const letter of "ad") await key(player, "keyDown", letter);
  assert.equal(await angle_after_a_second(player), 40);
  for (const letter of "ad") await key(player, "keyUp", letter);

  for (const [modifiers, angle] of [[ctrl, 40], [alt, 40], [meta, 40], [0, 40 - 150]]) {
    await key(player, "keyDown", "d", modifiers);
    assert.equal(await angle_after_a_second(player), angle);
    await key(player, "keyUp", "d", modifiers);
  }
}));

await test("100 pixels of the wheel twist the nib by 12°, but not with Ctrl", () => race(1280, 800, async player => {
  for (const [modifiers, angle] of [[0, 28], [ctrl, 28], [0, 16]]) {
    await player.evaluate(`void (window.turned = new Promise(done => addEventListener("wheel", () => done())))`);
    await player.send("Input.dispatchMouseEvent", { type: "mouseWheel", x: 640, y: 400, deltaX: 0, deltaY: 100, modifiers });
    await player.evaluate("turned");
    assert.equal(await angle_after_a_second(player), angle);
  }
}));

await test("losing the focus pauses the race, and lets go of a held key", () => race(1280, 800, async player => {
  const mouse = player.mouse();
  const take_up_nib = () => mouse.down(player.pixel_of(0)).then(mouse.up);
  const clock = async () => (await player.texts(".figures dd"))[0];
  await take_up_nib();
  await key(player, "keyDown", "d");
  assert.equal(await angle_after_a_second(player), -110);

  await player.evaluate(`dispatchEvent(new Event("blur"))`);
  await player.wait(1000);
  assert.deepEqual(await player.texts(".bottom-bar p"), ["Paused. Take up the nib to go on."]);
  assert.equal(await clock(), "1.0 s");

  await take_up_nib();
  assert.equal(await angle_after_a_second(player), -110);
  assert.equal(await clock(), "2.0 s");
}));
