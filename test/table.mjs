// Opens the table at the start of a round, and says what can't be seen there.
const storageKey = "dolls-within-dolls"
const colors = { r: "red", b: "blue", g: "green", y: "gold" }
const perMat = valueFor => ({ sun: valueFor(0), moon: valueFor(1), star: valueFor(2) })

// "r8 b5 y1" is the red 8, the blue 5 and the gold 1.
function packed(nests) {
  const dollsOf = words => words.split(" ").map(([color, size]) => ({ size: Number(size), color: colors[color] }))
  const rank = doll => Object.values(colors).indexOf(doll.color) - 4 * doll.size
  return {
    hand: { dolls: nests.flatMap(dollsOf).sort((one, other) => rank(one) - rank(other)) },
    nests: perMat(at => ({ dolls: dollsOf(nests[at]) })),
  }
}

// A duel that's ready for its first bet, against Baba Zoya unless two friends are named.
export function newDuel({
  names,
  yours = ["r8 r6 b5 r3 b2", "b7 b6 r4 b3", "r2"],
  theirs = ["y8 y7 y5 g4 y3 g2", "g6 g5 y2", "g7"],
} = {}) {
  const both = value => ({ you: value, rival: value })
  const playing = {
    packs: { you: packed(yours), rival: packed(theirs) },
    betting: { purses: both(34), pots: perMat(() => ({ staked: both(2) })), phase: { turn: "you" }, turns_left: both(4), history: [] },
    opened: both(perMat(() => 0)),
  }

  const players = names ? { friends: { names: { you: names[0], rival: names[1] } } } : { rival: "zoya" }
  return { ...players, stage: { playing }, past: [] }
}

export async function open(tab, duel) {
  await tab.run((key, saved) => localStorage.setItem(key, saved), storageKey, JSON.stringify({ duel, is_muted: true }))
  await tab.reload()
}

// What's hidden, of all that a move should begin with: both purses, the bar's buttons, and the
// buttons of a mat to play on. A page that's wider than its window is a fault too.
export function hiddenFrom(tab) {
  return tab.run(width => {
    const all = (selector, parent = document) => [...parent.querySelectorAll(selector)]
    const view = visualViewport

    function isInView(element) {
      const { left, top, right, bottom } = element.getBoundingClientRect()
      const isOnTop = y => element.contains(document.elementFromPoint((left + right) / 2, y))
      return left >= view.offsetLeft && right <= view.offsetLeft + view.width + 0.5
        && top >= view.offsetTop - 0.5 && bottom <= view.offsetTop + view.height + 0.5
        && isOnTop(top + 1) && isOnTop(bottom - 1)
    }

    const faults = all(".purse b, .prompt button").filter(each => !isInView(each)).map(each => `"${each.textContent.trim()}" is out of view`)
    const playable = all(".pair:has(button:enabled)")
    if (all(".purse b").length !== 2 || all(".pair").length !== 3) faults.push("there's no table")
    if (playable.length > 0 && !playable.some(mat => all("button", mat).every(isInView))) faults.push("no mat to play on is in view")

    const pageWidth = Math.max(innerWidth, document.documentElement.scrollWidth)
    if (pageWidth > width) faults.push(`the page is ${pageWidth} wide`)
    return faults
  }, tab.device.width)
}

// The buttons that make a move. There are none while the rival thinks.
const moves = ".pair button:enabled, .prompt button:enabled:last-child"

// Plays a round at random, up to its showdown, and calls `check` as each move begins. A friend
// often takes a secret look first, and sometimes hides it again.
export async function playRound(tab, seed, check) {
  const below = count => (seed = (seed * 48271 + 11) % 2147483647) % count
  const labels = selector => tab.run(async (selector, moves) => {
    while (!document.querySelector(moves)) await new Promise(requestAnimationFrame)
    return [...document.querySelectorAll(selector)].map(each => each.ariaLabel ?? each.textContent.trim())
  }, selector, moves)

  // The rival's luck comes from the seed too.
  await tab.run(luck => {
    crypto.getRandomValues = bytes => bytes.fill(luck = (luck * 48271 + 11) % 2147483647)
  }, seed)

  for (;;) {
    const bar = await labels(".prompt button")
    if (!bar.some(label => label.startsWith("Pass"))) return
    await tab.settle()
    await check()
    if (bar.includes("Look in secret") && below(2) === 0) {
      await tab.press("Look in secret")
      await tab.press(...await tab.texts(".curtain .primary"))
    } else if (bar.includes("Hide") && below(4) === 0) {
      await tab.press("Hide")
    } else {
      const choices = await labels(moves)
      await tab.press(choices[below(choices.length)])
    }
  }
}

// What's wrong with how the mats are drawn: something leaves its mat, or words touch other words
// or a button, or a range is less than a letter's height from its count.
export function crampedOn(tab) {
  return tab.run(() => [...document.querySelectorAll(".cloth")].flatMap(mat => {
    const all = selector => [...mat.querySelectorAll(selector)].filter(each => each.checkVisibility())
    const name = element => `"${element.ariaLabel ?? element.textContent.trim()}" on ${mat.id}`

    // Words can spill out of their own box, so they're measured themselves, a line at a time.
    function boxesOf(element) {
      if (!element.matches("h2, p:not(.verdict), .caption")) return [element.getBoundingClientRect()]
      const words = new Range()
      words.selectNodeContents(element)
      return [...words.getClientRects()]
    }

    // Rows of text have some room above and below their letters.
    const isWithin = (gap, one, other) => boxesOf(one).some(a => boxesOf(other).some(b =>
      a.left < b.right + gap && b.left < a.right + gap
        && Math.min(a.bottom, b.bottom) - Math.max(a.top, b.top) > Math.min(a.height, b.height) / 4))

    const cloth = mat.getBoundingClientRect()
    const isOff = box => box.left < cloth.left || box.right > cloth.right || box.top < cloth.top || box.bottom > cloth.bottom
    const faults = all("h2, p, button, .caption, .doll, .tag, .gauge svg, .marker")
      .filter(each => boxesOf(each).some(isOff))
      .map(each => `${name(each)} leaves its mat`)

    const words = all("h2, p, .moves button, .caption, .marker text")
    for (const [at, one] of words.entries()) {
      for (const other of words.slice(at + 1)) {
        const gap = other.matches(".fillings") ? parseFloat(getComputedStyle(other).fontSize) - 0.5 : 1
        if (isWithin(gap, one, other)) faults.push(`${name(one)} touches ${name(other)}`)
      }
    }

    return faults
  }))
}
