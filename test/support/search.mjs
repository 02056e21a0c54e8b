// Opens No extra bus on a large city, and times its lists.
import assert from "node:assert/strict";
import { withTab } from "./chromium.mjs";

// `stet test --scripts` gives a development build, which is slower. To hold a release to the ten
// seconds, run a script with SITE=site/dist.
const secondsAllowed = /dist\/?$/.test(process.env.SITE) ? 10 : 20;

// `describe` gives a route's terminals, its usual round trip, and a way to get each line's gap.
export function city(routeCount, describe) {
  const services = Array.from({ length: routeCount }, (_, number) => {
    const { from, to = `Colonia ${number}`, trip = 40 + (number % 80), gap } = describe(number);
    const lines = [
      ["weekday", 90, 300, trip + 10],
      ["weekday", 300, 720, trip],
      ["weekday", 720, 930, trip + 10],
      ["weekday", 930, 1140, trip],
      ["saturday", 120, 1080, trip],
      ["sunday", 180, 1020, trip],
    ].map(([day, start, end, round_trip]) => ({ period: { day, start, end }, round_trip, gap: gap() }));
    return { route: { name: `R${number}`, from, to, distance: 20 }, timetable: { lines } };
  });
  return JSON.stringify({ title: "A large city", assumptions: {}, services });
}

// Returns the fleet, and the bar's rows, hours, cost and warning once both lists are ticked.
export function expectListsInTime(name, plan) {
  return withTab(process.env.SITE, async ({ send, run, waitFor, open }) => {
    // This is the time that the page itself is at work, which other tests beside it don't add to.
    async function secondsBusy() {
      const { metrics } = await send("Performance.getMetrics");
      return metrics.find((metric) => metric.name === "TaskDuration").value;
    }

    await open(plan);
    await waitFor(`document.querySelector("[aria-label='Route R0']")`);

    await send("Performance.enable", { timeDomain: "threadTicks" });
    const before = await secondsBusy();
    await run(`document.querySelectorAll("[role=tab]")[3].click()`);
    await waitFor(`document.querySelector(".improvements")?.offsetHeight`);
    const seconds = (await secondsBusy()) - before;
    console.log(`${name}: ${seconds.toFixed(1)} s`);
    assert.ok(seconds <= secondsAllowed, `${name}: the lists took ${seconds.toFixed(1)} s`);

    await run(`document.querySelectorAll("[aria-label^='Tick all:']").forEach(it => it.click())`);
    await waitFor(`document.querySelector(".ticked-bar dd").innerText !== "0"`);
    return run(`[
      document.querySelector(".totals .figure"),
      ...document.querySelectorAll(".ticked-bar :is(dd, p)"),
    ].map(it => it.innerText)`);
  });
}
