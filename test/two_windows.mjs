#!/usr/bin/env node
// A window that's busy hears nothing of what another saves. Page tests take turns, so they can't
// show that.
import assert from "node:assert/strict";
import { setTimeout as sleep } from "node:timers/promises";
import { tripOf, withChromium } from "./chromium.mjs";

const planeload = tripOf({ travelers: 450, hotels: ["Makkah", "Madinah"], rooms: 120, buses: 10 });

await withChromium(async (open) => {
  const [first, second] = [await open(), await open()];
  await first.load(planeload);
  await second.load();
  await second.click("Add a traveler");
  await second.type("Name", "Aminah");
  await second.type("Age", "70");
  await second.click("Woman");
  const add = await second.aimAt("Add");

  await first.send("Emulation.setCPUThrottlingRate", { rate: 2 });
  const pressed = (await first.aimAt("Suggest rooms and buses"))();
  await sleep(500);
  await add();
  await pressed;

  // Either the suggestion is made, or the first window says why it wasn't.
  await first.until(() =>
    document.querySelector(".toasts")?.textContent.includes("Another tab") ||
    JSON.parse(localStorage.getItem("trip")).buses.seats.length > 0
  );

  await sleep(500);
  for (const window of [first, second]) {
    for (const isReloaded of [false, true]) {
      if (isReloaded) await window.load();
      const names = await window.texts(".person .name:not(.whereabouts)");
      assert.deepEqual([names.length, names.includes("Aminah")], [451, true]);
    }
  }
});
