#!/usr/bin/env node
import assert from "node:assert/strict";
import { test } from "node:test";
import { race } from "./chromium.mjs";

const tremble = [[1, 0], [-1, 1], [0, -1], [1, 1], [-1, -1], [1, -1], [0, 0]];

for (const [tool, width, height, trembles] of [
  ["finger", 390, 740, false],
  ["finger", 390, 740, true],
  ["mouse", 1280, 800, true],
]) {
  const title = `the nib stops with a ${trembles ? "trembling" : "still"} ${tool}, and then doesn't leap`;
  await test(title, () => race(width, height, async player => {
    const pointer = player[tool]();
    await pointer.down(player.pixel_of(0));
    const stop = await player.lead(pointer, 110);
    for (let frame = 0; frame < 42; frame++) {
      const [x, y] = trembles ? tremble[frame % tremble.length] : [0, 0];
      await pointer.move({ x: stop.x + x, y: stop.y + y });
      await player.wait(50);
    }

    const rest = player.at;
    assert(107 <= rest && rest <= 113, `it rests at step ${rest}`);

    const [here, next] = [player.pixel_of(rest), player.pixel_of(rest + 3)];
    const share = 6 / Math.hypot(next.x - here.x, next.y - here.y);
    await pointer.move({ x: stop.x + (next.x - here.x) * share, y: stop.y + (next.y - here.y) * share });
    await player.wait(1000);
    assert(rest < player.at && player.at <= rest + 10, `it went on from step ${rest} to ${player.at}`);
  }));
}

await test("a finger that stops just short of wet ink leaves no smear", () => race(390, 740, async player => {
  const finger = player.finger();
  await finger.down(player.pixel_of(0));
  await player.lead(finger, 308, 160);
  await player.wait(4000, 50);
  assert.equal((await player.texts(".figures dd"))[2], "0");
  assert(305 <= player.at && player.at <= 311, `it rests at step ${player.at}`);

  await player.lead(finger, 340);
  await player.wait(1000);
  assert.equal((await player.texts(".figures dd"))[2], "0");
  assert(337 <= player.at && player.at <= 343, `it went on to step ${player.at}`);
}));
