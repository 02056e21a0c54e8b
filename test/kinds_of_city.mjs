#!/usr/bin/env node
// The search's time depends more on how many routes could pair than on how many there are. So this
// draws a city of 60 routes for each way of sharing terminals and gaps.
import { city, expectListsInTime } from "./support/search.mjs";

let seed = 1;
const below = (limit) => (seed = (seed * 48_271) % 2_147_483_647) % limit;

const terminals = {
  "one terminal": () => ({ from: "Centro" }),
  "ten terminals": () => ({ from: `Hub ${below(10)}` }),
  "a web of terminals": () => ({ from: `Hub ${below(10)}`, to: `Hub ${below(10)}` }),
};
const gaps = {
  "every 10": () => 10,
  "every 60": () => 60,
  "mixed gaps": () => [8, 10, 12, 15, 20, 30][below(6)],
};

for (const [layout, ends] of Object.entries(terminals)) {
  for (const [frequency, gap] of Object.entries(gaps)) {
    const plan = city(60, () => ({ ...ends(), trip: 40 + below(90), gap }));
    await expectListsInTime(`${layout}, ${frequency}`, plan);
  }
}
