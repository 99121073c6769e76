#!/usr/bin/env node
// The table with a larger font in the browser.
import { deepEqual } from "node:assert/strict"
import { describe, test } from "node:test"
import { withTab } from "./chromium.mjs"
import { crampedOn, hiddenFrom, newDuel, open } from "./table.mjs"

const faultsIn = async tab => [...await hiddenFrom(tab), ...await crampedOn(tab)]

for (const [width, height] of [[1366, 650], [1536, 730]]) {
  for (const font of [16, 20, 24]) {
    test(`your first turn can be read and played at ${width} by ${height}, with a font of ${font}`, () =>
      withTab({ width, height, font }, async tab => {
        await open(tab, newDuel())
        deepEqual(await faultsIn(tab), [])
        deepEqual(await tab.texts(".gauge p"), [
          "Could be 10–58", "4,320 possible fillings",
          "Could be 8–37", "720 possible fillings",
          "Could be 9–44", "1,440 possible fillings",
        ])
        deepEqual(await tab.texts(".purse b, #mat-sun button:enabled, .prompt button:enabled"), ["34", "34", "Open−1", "1", "3", "5", "Pass"])
      }))
  }
}

const names = ["W".repeat(12), "M".repeat(12)]
const betting = ["Open Moon", "Stake 1 on Moon", "Fold", "Stake 5 on Star"]

// Each is a duel, and the presses that lead from its start. No nest has more fillings than an 8
// when the other player holds only large dolls.
const scenes = {
  "against a rival": [newDuel({ yours: ["r8 r7 r6 r5", "b8 b7 b6", "g8 g7 g6"], theirs: ["y8 y7 y6 y5 y4 y3 y2 y1", "b5", "g5"] })],
  "at the shared table": [newDuel({ names }), ...betting],
  "in a secret look": [newDuel({ names }), ...betting, "Look in secret", `I'm ${names[1]}`, "Open Star"],
}

// The smallest window, the narrowest and the lowest, common ones, and those in which a layout has
// least room. None is as wide as the one before, so the page brings a mat into view afresh.
const windowsFor = font => [
  [1366, 650], [1367, 1200], [2560, 650], [1536, 730], [1920, 950],
  [Math.max(1368, 69 * font), Math.max(650, 39 * font)], [Math.max(1368, 69 * font) + 1, 650],
]

// The size of all the words that show, apart from the numbers that are painted on the dolls.
const sizesOfWords = tab => tab.run(() => [...document.querySelectorAll("main :not(.doll *)")]
  .filter(each => [...each.childNodes].some(node => node instanceof Text && node.data.trim()))
  .map(each => [each.textContent, each.checkVisibility() ? parseFloat(getComputedStyle(each).fontSize) : 0]))

describe("with fonts from 16 to 24, in windows from 1366 by 650 up", { concurrency: true }, () => {
  for (const [scene, [duel, ...presses]] of Object.entries(scenes)) {
    test(`a move ${scene} can be read and played, and every word grows with the font`, () =>
      withTab({ width: 1280, height: 800 }, async tab => {
        await open(tab, duel)
        await tab.press(...presses)
        const usual = await sizesOfWords(tab), faults = []
        for (const font of [16, 17, 18, 20, 22, 24]) {
          for (const [width, height] of windowsFor(font)) {
            await tab.become({ width, height, font })
            await tab.settle()
            const small = (await sizesOfWords(tab)).filter(([, size], at) => size < usual[at][1] * font / 16 - 0.1)
            const found = [...await faultsIn(tab), ...small.map(([words]) => `"${words}" hasn't grown`)]
            if (found.length > 0) faults.push(`${font} at ${width} by ${height}: ${found.join(", ")}`)
          }
        }

        deepEqual(faults, [])
      }))
  }
})
