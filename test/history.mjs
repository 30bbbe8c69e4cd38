#!/usr/bin/env node
// Back and Forward bring a page to life just as it was left, and it has to show the latest go.
import assert from "node:assert/strict"
import { describe, it } from "node:test"
import { Browser } from "./support/browser.mjs"
import { click, firstStall, floor, launch, nightBar, roundOne, texts, toss, wide, win } from "./support/player.mjs"

async function playOnInALaterPage(browser) {
  const tab = await browser.open("/?round=1")
  await toss(tab, "Red", roundOne.Red)
  await tab.visit("/")
  await click(tab, "Hint")
  await toss(tab, "Yellow", roundOne.Yellow)
  return tab
}

// The ways to leave a page. Each begins with a go that's under way or fresh.
const lastActs = {
  "a hint": async tab => { await click(tab, "Yellow hoop"); await click(tab, "Hint") },
  "a toss in the air": tab => launch(tab, "Blue", wide),
  "the stallholder": tab => click(tab, "Show me"),
  "a win": async tab => { await click(tab, "Start over"); await win(tab, roundOne) },
  "a win in the air": async tab => {
    await click(tab, "Start over")
    await click(tab, "Hint")
    await win(tab, { Red: roundOne.Red, Yellow: roundOne.Yellow })
    await launch(tab, "Blue", roundOne.Blue)
  },
}

// All that shows of a round, and what's kept of it.
async function picture(tab) {
  const shown = await texts(tab, ":is(.message, .finish, .tally, .plan li, .reading, #toss, .round:has(.won))")
  return [...shown, ...await tab.run(() => [localStorage["go/1"], localStorage.scores])]
}

// One player goes back and forward between two pages, and the other reloads.
async function expectSameAsReloading(browser, otherBrowser, acts) {
  const [traveler, reloader] = await Promise.all([browser.open("/?round=1"), otherBrowser.open("/?round=1")])
  await traveler.visit("/")
  let keptAlive = 0
  for (const [index, act] of acts.entries()) {
    const [wasKeptAlive] = await Promise.all([
      lastActs[act](traveler).then(() => traveler.go(index % 2 ? 1 : -1)),
      lastActs[act](reloader).then(() => reloader.reload()),
    ])

    keptAlive += wasKeptAlive
    assert.deepEqual(await picture(traveler), await picture(reloader), `after ${acts.slice(0, index + 1).join(", ")}`)
  }

  assert.ok(keptAlive > 0, "The browser kept no page alive, so nothing was tested.")
}

describe("going back", { concurrency: true }, () => {
  it("shows the tosses and the hint that came later, and aiming doesn't lose them", () => Browser.use(async browser => {
    const tab = await playOnInALaterPage(browser)
    await toss(tab, "Blue", wide)
    await tab.go(-1)
    assert.deepEqual(await floor(tab), [3, "6 of 9", "4"])
    await tab.press("ArrowLeft")
    await tab.reload()
    assert.deepEqual(await floor(tab), [3, "6 of 9", "4"])
    assert.equal((await texts(tab, ".reading"))[0], "39.5° right")
    await toss(tab, "Blue", roundOne.Blue)
    assert.deepEqual(await texts(tab, ".finish p"), ["5 tosses win the duck."])
  }))

  it("doesn't bring a won go to life again", () => Browser.use(async browser => {
    const tab = await playOnInALaterPage(browser)
    await toss(tab, "Blue", roundOne.Blue)
    assert.deepEqual(await texts(tab, ".finish p"), ["4 tosses win the duck."])
    await tab.go(-1)
    assert.deepEqual(await floor(tab), [0, "2 of 9", "0"])
    assert.deepEqual(await texts(tab, ".round:has(.duck)"), ["1"])
  }))

  it("to a night shows the toss and the hint that came later", () => Browser.use(async browser => {
    const tab = await browser.open("/?night")
    await toss(tab, "Red", firstStall.Red)
    await tab.visit("/")
    await click(tab, "Night at the fair")
    await click(tab, "Hint")
    await toss(tab, "Yellow", firstStall.Yellow)
    await tab.go(-1)
    assert.equal((await floor(tab))[0], 2)
    assert.equal((await nightBar(tab))[2], "19")
    assert.deepEqual(await texts(tab, "#toss"), ["Toss blue"])
    await toss(tab, "Blue", firstStall.Blue)
    assert.deepEqual(await texts(tab, ".finish p"), ["4 tosses win the duck.", "It's worth 3 tickets."])
  }))

  it("or forward shows what a reload does, however each page was left", () => {
    const acts = ["a hint", "a toss in the air", "the stallholder", "a hint", "a win", "a win in the air",
      "a toss in the air", "the stallholder", "a win in the air", "a hint"]
    return Browser.use(browser => Browser.use(other => expectSameAsReloading(browser, other, acts)))
  })
})
