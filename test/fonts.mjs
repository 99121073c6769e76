#!/usr/bin/env node
// The table with a larger font in the browser.
import { deepEqual } from "node:assert/strict"
import { test } from "node:test"
import { withTab } from "./chromium.mjs"
import { crampedOn, hiddenFrom, newDuel, open } from "./table.mjs"

const faultsIn = async tab => [...await hiddenFrom(tab), ...await crampedOn(tab)]

for (const [width, height] of [[1366, 650], [1536, 730]]) {
  for (const font of [16, 20, 24]) {
    test(`your first turn can be read and played at ${width} by ${height}, with a font of ${font}`, () =>
      withTab({ width, height, font }, async tab => {
        await open(tab, newDuel())
        deepEqual(await faultsIn(tab), [])
        deepEqual(await tab.texts(".gauge p"), [
          "Could be 10–58", "4,320 possible fillings",
          "Could be 8–37", "720 possible fillings",
          "Could be 9–44", "1,440 possible fillings",
        ])
        deepEqual(await tab.texts(".purse b, #mat-sun button:enabled, .prompt button:enabled"), ["34", "34", "Open−1", "1", "3", "5", "Pass"])
      }))
  }
}
