#!/usr/bin/env node
// A window that's busy hears nothing of what another saves. Page tests take turns, so they can't
// show that. Here each button that takes long is pressed while another window changes the trip.
import assert from "node:assert/strict";
import { test } from "node:test";
import { setTimeout as sleep } from "node:timers/promises";
import { tripOf, withChromium } from "./chromium.mjs";

const planeload = tripOf({ travelers: 450, hotels: ["Makkah", "Madinah"], rooms: 120, buses: 10 });

// Someone has a seat, and a chain of wishes makes the web slow to tidy.
const begun = structuredClone(planeload);
begun.buses.seats = [[449, 0]];
for (let id = 1; id < 450; id++) begun.web.ties.push([{ first: id - 1, second: id }, { bus: "wish" }]);

// A unit that's too large for any room has a bed, so Place the rest asks first.
const oversized = structuredClone(planeload);
oversized.hotels[0][1].rooms.seats = [[0, 0]];
for (let id = 1; id < 5; id++) oversized.web.ties.push([{ first: 0, second: id }, { room: "must" }]);

// Each of these gets ready for a change, and returns the click that saves it.
async function addAminah(window) {
  await window.click("Add a traveler");
  await window.type("Name", "Aminah");
  await window.type("Age", "70");
  await window.click("Woman");
  return window.aimAt("Add");
}

async function tightenRules(window) {
  await window.click("Rules");
  await window.click("Never");
  return window.aimAt("Save");
}

// All that these buttons have no business changing.
const facts = ({ name, rules, web }) => ({
  name,
  rules,
  ties: web.ties,
  travelers: web.travelers.map(([id, { spot, ...details }]) => [id, details]),
});

const rounds = [
  { trip: planeload, button: "Suggest rooms and buses", change: addAminah },
  { trip: begun, button: "Place the rest", change: tightenRules },
  { trip: oversized, before: "Place the rest", button: "Take them out", change: addAminah },
  { trip: begun, button: "Tidy", change: addAminah },

  // A click on a busy page is handled before the page hears of anything else.
  { trip: begun, button: "Suggest rooms and buses", change: addAminah, then: "Unplace everyone" },
];

for (const { trip, before, button, change, then } of rounds) {
  test(`${[button, then].filter(Boolean).join(" and then ")} keeps ${change.name}`, () =>
    withChromium(async (open) => {
      const [first, second] = [await open(), await open()];
      await first.load(trip);
      await second.load();
      const save = await change(second);
      if (before) {
        await first.click(before);
        await first.until(() => document.querySelector("dialog[open]") !== null);
      }

      await second.run(() => {
        const setItem = Storage.prototype.setItem;
        Storage.prototype.setItem = function (key, text) {
          if (key === "trip") window.lastSaved = text;
          setItem.call(this, key, text);
        };
      });

      const [press, pressAgain] = [await first.aimAt(button), then && (await first.aimAt(then))];
      await first.send("Emulation.setCPUThrottlingRate", { rate: 2 });
      const pressed = press();
      await sleep(500);
      await save();
      await Promise.all([pressed, pressAgain?.()]);
      await first.send("Emulation.setCPUThrottlingRate", { rate: 1 });

      // Either the button does its work, or the first window says why it didn't.
      await first.until((seats) => {
        const { web, buses } = JSON.parse(localStorage.getItem("trip"));
        const isDone = buses.seats.length !== seats || web.travelers[0][1].spot.x !== 0;
        return isDone || document.querySelector(".toasts")?.textContent.includes("Another tab");
      }, trip.buses.seats.length);

      await sleep(500);
      const expected = facts(JSON.parse(await second.run(() => window.lastSaved)));
      for (const window of [first, second]) {
        for (const isReloaded of [false, true]) {
          if (isReloaded) await window.load();
          assert.deepEqual(facts(await window.saved()), expected);
          assert.deepEqual(
            await window.texts(".person .name:not(.whereabouts)"),
            expected.travelers.map(([, { name }]) => name),
          );
        }
      }
    }));
}
