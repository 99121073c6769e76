#!/usr/bin/env node
// Plays rounds at random on phones, against a rival and between friends.
import { deepEqual, equal } from "node:assert/strict"
import { describe, test } from "node:test"
import { withTab } from "./chromium.mjs"
import { hiddenFrom, newDuel, open, playRound } from "./table.mjs"

const phones = [[320, 568], [360, 640], [412, 915], [480, 320], [667, 375]]
const players = [undefined, ["Wilhelmina W", "Maximilian M"]]

function watchWidth() {
  window.widest = Math.max(window.widest ?? 0, innerWidth, document.documentElement.scrollWidth)
  requestAnimationFrame(watchWidth)
}

describe("each move begins with what it needs in view, and no frame is wider than the phone", { concurrency: true }, () => {
  for (const [width, height] of phones) {
    for (const names of players) {
      test(`${names ? "between friends" : "against a rival"} at ${width} by ${height}`, () =>
        withTab({ width, height, isPhone: true }, async tab => {
          await open(tab, newDuel({ names }))
          await tab.run(watchWidth)
          await playRound(tab, width * height, async () => {
            const story = await tab.texts(".story li")
            deepEqual({ story, hidden: await hiddenFrom(tab) }, { story, hidden: [] })
          })

          // The showdown stamps every mat, and the next round begins with packing or its curtain.
          await tab.press("Skip ahead", "Next round")
          equal(await tab.run(() => widest), width)
        }))
    }
  }
})
