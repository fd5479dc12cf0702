#!/usr/bin/env node
import assert from "node:assert/strict";
import { test } from "node:test";
import { race } from "./chromium.mjs";

const far_off = { x: 1300, y: 380 };

for (const touches of ["never", "later", "first"]) {
  await test(`a stylus writes on, with a hand that's down ${touches}`, () => race(1500, 480, async player => {
    const [stylus, hand, finger] = [player.mouse("pen"), player.finger(1), player.finger(2)];
    if (touches == "first") await hand.down(far_off);
    await stylus.down(player.pixel_of(0));
    await player.lead(stylus, 60);
    if (touches == "later") await hand.down(far_off);
    await player.lead(stylus, 150);
    await player.wait(1000);
    assert.deepEqual(await player.texts(".ink-sum"), ["6.3 in the nib + 3.7 on the page = 10 drops"]);

    await stylus.up();
    if (touches != "never") {
      await player.lead(hand, 190);
      await player.wait(1000);
      assert.equal(player.at, 150);
      await hand.up();
    }

    await finger.down(player.pixel_of(150));
    await player.lead(finger, 190);
    await player.wait(1000);
    assert.equal(player.at, 190);
  }));
}

await test("a finger works a button while the stylus writes", () => race(1500, 480, async player => {
  const [stylus, hand, finger] = [player.mouse("pen"), player.finger(1), player.finger(2)];
  await stylus.down(player.pixel_of(0));
  await hand.down(far_off);
  await finger.down(await player.middle_of("Twist anticlockwise"));
  await player.lead(stylus, 20);
  await finger.up();
  await player.wait(1000);

  // The nib began at 40°, and turns by 30° in the 200 ms.
  assert.deepEqual([player.at, Math.round(player.seen.angle)], [20, 70]);
}));
