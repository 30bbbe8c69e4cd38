#!/usr/bin/env node
// What was played three seconds before the browser is killed is there when it starts again.
import assert from "node:assert/strict"
import { describe, it } from "node:test"
import { setTimeout as sleep } from "node:timers/promises"
import { Browser } from "./support/browser.mjs"
import { click, firstStall, floor, nightBar, roundOne, texts, tooFar, toss, win } from "./support/player.mjs"

// Gives what the page shows once it's as expected, or else after ten seconds.
async function expectSoon(look, expected) {
  for (let tries = 0; tries < 100 && `${await look()}` !== `${expected}`; tries++) await sleep(100)
  assert.deepEqual(await look(), expected)
}

async function forceQuit(browser) {
  await sleep(3000)
  await browser.forceQuit()
}

// Chromium writes a site's first texts to the disk after five seconds, and then about once a minute.
const firstWrite = 15_000

describe("after a force quit", { concurrency: true }, () => {
  it("a night has its stall, its purse and its tickets", () => Browser.use(async browser => {
    let tab = await browser.open("/?night")
    await sleep(firstWrite)
    await click(tab, "Hint")
    for (let count = 0; count < 3; count++) await toss(tab, "Red", tooFar)
    await win(tab, firstStall)
    assert.equal((await texts(tab, ".finish p"))[0], "7 tosses win the lollipop.")
    await click(tab, "Next stall")
    await forceQuit(browser)

    tab = await browser.open("/?night")
    await expectSoon(() => nightBar(tab), ["1", "2 of 5", "15", "1", "none"])
  }))

  it("a won round has its prize, and the next has its go", () => Browser.use(async browser => {
    let tab = await browser.open("/?round=1")
    await toss(tab, "Red", roundOne.Red)
    await sleep(firstWrite)
    await win(tab, { Yellow: roundOne.Yellow, Blue: roundOne.Blue })
    await click(tab, "Next round")
    await sleep(1000)
    await toss(tab, "Red", tooFar)
    await forceQuit(browser)

    tab = await browser.open("/")
    await expectSoon(() => floor(tab), [1, "1 of 9", "1"])
    assert.deepEqual(await texts(tab, "[aria-current=true]"), ["2"])
    await click(tab, "Round 1, bear won")
    assert.deepEqual(await floor(tab), [0, "2 of 9", "0"])
  }))
})
