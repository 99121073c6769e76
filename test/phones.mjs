#!/usr/bin/env node
// A phone widens the page to fit anything that sticks out of it, which a narrow window doesn't.
import { deepEqual } from "node:assert/strict"
import { test } from "node:test"
import { withTab } from "./chromium.mjs"
import { hiddenFrom, newDuel, open } from "./table.mjs"

const upright = [[360, 640], [375, 667], [390, 664], [412, 915]].map(([width, height]) => ({ width, height, isPhone: true }))

for (const names of [["Wilhelmina W", "Maximilian M"], ["Anna", "Boris"], ["Player 1", "Player 2"]]) {
  test(`after a fold, ${names[0]} can see how to answer: in a look, after it, and after a reload`, () =>
    Promise.all(upright.map(phone => withTab(phone, async tab => {
      async function check(barButton) {
        deepEqual({ phone, hidden: await hiddenFrom(tab) }, { phone, hidden: [] })
        deepEqual(await tab.texts(".purse b"), ["31", "38"])
        deepEqual(await tab.texts("#mat-star button:enabled"), ["Open−1", "Fold", "Call 3"])
        deepEqual(await tab.texts(".prompt button:enabled"), [barButton])
      }

      await open(tab, newDuel({ names }))
      await tab.press("Stake 1 on Sun", "Fold", "Stake 3 on Star", "Look in secret", `I'm ${names[0]}`)
      await check("Hide")
      await tab.press("Hide")
      await check("Look in secret")
      await tab.reload()
      await check("Look in secret")
    }))))
}
