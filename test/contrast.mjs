#!/usr/bin/env node
// The page with forced colors, as Windows' contrast themes give. It's judged by its pixels.
import { deepEqual } from "node:assert/strict"
import { test } from "node:test"
import { withTab } from "./chromium.mjs"
import { newDuel, open } from "./table.mjs"

const themes = ["dark", "light"]
const laptop = { width: 1366, height: 768 }

function colorName([r, g, b]) {
  if (Math.max(r, g, b) - Math.min(r, g, b) < 60) return "gray"
  if (r > g && r > b) return g > r / 2 ? "gold" : "red"
  return g > b ? "green" : "blue"
}

// The dolls that can be told from "Who could be hiding?", in the colors that they're drawn in.
async function standingOut(tab) {
  const tokens = await tab.looksOf(".tally .token")
  return tokens.filter(token => token.contrast >= 3).map(token => `${colorName(token.behind)} ${token.words}`).join(", ")
}

for (const theme of themes) {
  test(`in the ${theme} theme, you can tell who could be hiding, and read your strength on a chart`, () =>
    withTab({ ...laptop, theme }, async tab => {
      await open(tab, newDuel())
      const [{ words, contrast }] = await tab.looksOf("#mat-sun .marker text")
      deepEqual({ dolls: await standingOut(tab), words, isReadable: contrast >= 4.5 }, {
        dolls: "red 7, red 5, red 1, blue 4, blue 1, green 5, green 4, green 3, green 2, green 1, "
          + "gold 7, gold 6, gold 5, gold 4, gold 3, gold 2, gold 1",
        words: "yours 29",
        isReadable: true,
      })
    }))
}

// What can be read at each moment of a round between friends, from its first look to its showdown,
// and of the next round's packing.
function readThroughARound(theme) {
  return withTab({ ...laptop, theme }, async tab => {
    const moments = []
    await open(tab, newDuel({ names: ["Anna", "Boris"] }))
    await tab.run(() => { crypto.getRandomValues = bytes => bytes.fill(1) })
    for (const presses of [
      ["Look in secret", "I'm Anna"],
      ["Open Sun", "Open Star", "Stake 5 on Star", "Look in secret", "I'm Boris"],
      ["Fold", "Stake 3 on Sun"],
      ["Call 3", "Open Sun", "Look in secret", "I'm Boris"],
      ["Pass", "Pass, and show down", "Skip ahead"],
      ["Next round"],
      ["I'm Boris", "Pack for me"],
    ]) {
      await tab.press(...presses)
      moments.push({ dolls: await standingOut(tab), looks: await tab.looksOf("main :not(:disabled, :disabled *)") })
    }

    return moments
  })
}

test("whatever can be read in the usual colors can be read in forced ones, all through a round", async () => {
  const [usual, ...forced] = await Promise.all([undefined, ...themes].map(readThroughARound))
  const faults = new Set()
  for (const [which, moments] of forced.entries()) {
    for (const [at, { dolls, looks }] of moments.entries()) {
      if (dolls !== usual[at].dolls) faults.add(`${themes[which]}: other dolls stand out at moment ${at}`)
      deepEqual(looks.map(look => look.words), usual[at].looks.map(look => look.words))
      for (const [place, { words, contrast }] of looks.entries()) {
        if (contrast < 3 && usual[at].looks[place].contrast >= 3) faults.add(`${themes[which]}: "${words}" is too faint`)
      }
    }
  }

  deepEqual([...faults], [])
})
