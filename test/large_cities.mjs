#!/usr/bin/env node
// The owner's large cities, whose lists of improvements have to come within ten seconds.
import assert from "node:assert/strict";
import { city, expectListsInTime } from "./support/search.mjs";

const downtown = () => ({ from: "Centro", gap: () => 10 });
const tenHubs = (number) => ({ from: `Hub ${number % 10}`, gap: () => 10 });
const hourly = (number) => ({ from: `Hub ${number % 10}`, gap: () => 60 });

for (const [name, plan, figures] of [
  ["120 from downtown", city(120, downtown), ["1,099", "146", "+254,230", "+$95,497,027"]],
  ["200 from downtown", city(200, downtown), ["1,891", "242", "+434,197", "+$161,448,553"]],
  ["200 hourly", city(200, hourly), ["345", "1,268", "+793,956", "+$338,723,839"]],
]) {
  assert.deepEqual((await expectListsInTime(name, plan)).slice(0, 4), figures);
}

assert.deepEqual(await expectListsInTime("200 from ten terminals", city(200, tenHubs)), [
  "1,907",
  "248",
  "+420,807",
  "+$157,462,131",
  "Together these need 63 more buses. Untick some to fit the fleet of 1907.",
]);
