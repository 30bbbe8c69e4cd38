#!/usr/bin/env node
// Back and Forward bring a page to life just as it was left, and it has to show the latest go.
import assert from "node:assert/strict"
import { describe, it } from "node:test"
import { Browser } from "./support/browser.mjs"
import { click, floor, roundOne, texts, toss, wide } from "./support/player.mjs"

async function playOnInALaterPage(browser) {
  const tab = await browser.open("/?round=1")
  await toss(tab, "Red", roundOne.Red)
  await tab.visit("/")
  await click(tab, "Hint")
  await toss(tab, "Yellow", roundOne.Yellow)
  return tab
}

describe("going back", { concurrency: true }, () => {
  it("shows the tosses and the hint that came later, and aiming doesn't lose them", () => Browser.use(async browser => {
    const tab = await playOnInALaterPage(browser)
    await toss(tab, "Blue", wide)
    await tab.go(-1)
    assert.deepEqual(await floor(tab), [3, "6 of 9", "4"])
    await tab.press("ArrowLeft")
    await tab.reload()
    assert.deepEqual(await floor(tab), [3, "6 of 9", "4"])
    assert.equal((await texts(tab, ".reading"))[0], "39.5° right")
    await toss(tab, "Blue", roundOne.Blue)
    assert.deepEqual(await texts(tab, ".finish p"), ["5 tosses win the duck."])
  }))

  it("doesn't bring a won go to life again", () => Browser.use(async browser => {
    const tab = await playOnInALaterPage(browser)
    await toss(tab, "Blue", roundOne.Blue)
    assert.deepEqual(await texts(tab, ".finish p"), ["4 tosses win the duck."])
    await tab.go(-1)
    assert.deepEqual(await floor(tab), [0, "2 of 9", "0"])
    assert.deepEqual(await texts(tab, ".round:has(.duck)"), ["1"])
  }))
})
