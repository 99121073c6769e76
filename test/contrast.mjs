#!/usr/bin/env node
// The page with forced colors, as Windows' contrast themes give. It's judged by its pixels.
import { deepEqual } from "node:assert/strict"
import { test } from "node:test"
import { withTab } from "./chromium.mjs"
import { newDuel, open } from "./table.mjs"

const themes = ["dark", "light"]
const laptop = { width: 1366, height: 768 }

function colorName([r, g, b]) {
  if (Math.max(r, g, b) - Math.min(r, g, b) < 60) return "gray"
  if (r > g && r > b) return g > r / 2 ? "gold" : "red"
  return g > b ? "green" : "blue"
}

// The dolls that can be told from "Who could be hiding?", in the colors that they're drawn in.
async function standingOut(tab) {
  const tokens = await tab.looksOf(".tally .token")
  return tokens.filter(token => token.contrast >= 3).map(token => `${colorName(token.behind)} ${token.words}`).join(", ")
}

for (const theme of themes) {
  test(`in the ${theme} theme, you can tell who could be hiding, and read your strength on a chart`, () =>
    withTab({ ...laptop, theme }, async tab => {
      await open(tab, newDuel())
      const [{ words, contrast }] = await tab.looksOf("#mat-sun .marker text")
      deepEqual({ dolls: await standingOut(tab), words, isReadable: contrast >= 4.5 }, {
        dolls: "red 7, red 5, red 1, blue 4, blue 1, green 5, green 4, green 3, green 2, green 1, "
          + "gold 7, gold 6, gold 5, gold 4, gold 3, gold 2, gold 1",
        words: "yours 29",
        isReadable: true,
      })
    }))
}
