#!/usr/bin/env node
// What was played three seconds before the browser is killed is there when it starts again.
import assert from "node:assert/strict"
import { describe, it } from "node:test"
import { setTimeout as sleep } from "node:timers/promises"
import { Browser } from "./support/browser.mjs"
import { click, firstStall, floor, launch, nightBar, roundOne, texts, tooFar, toss, win } from "./support/player.mjs"

// Gives what the page shows once it's as expected, or else after ten seconds.
async function expectSoon(look, expected) {
  for (let tries = 0; tries < 100 && `${await look()}` !== `${expected}`; tries++) await sleep(100)
  assert.deepEqual(await look(), expected)
}

async function forceQuit(browser) {
  await sleep(3000)
  await browser.forceQuit()
}

// The page hears no press for half a second after one on a card or a question.
async function pressAndWait(tab, name) {
  await click(tab, name)
  await sleep(1000)
}

// Chromium writes a site's first texts to the disk after five seconds, and then about once a minute.
const firstWrite = 15_000

// Keeps a page waiting for IndexedDB, where its files are, until `letFilesCome` is called.
function holdFiles() {
  const held = new Promise(done => { window.letFilesCome = done })
  const open = IDBFactory.prototype.open
  IDBFactory.prototype.open = function (...values) {
    const request = open.apply(this, values)
    request.addEventListener("success", event => {
      event.stopImmediatePropagation()
      held.then(() => request.dispatchEvent(new Event("success")))
    }, { once: true })
    return request
  }
}

// A kill doesn't always lose any texts, so this makes sure that it has lost them all.
async function openWithFilesHeld(browser, address) {
  const tab = await browser.newTab()
  await tab.send("Storage.clearDataForOrigin", { origin: browser.origin, storageTypes: "local_storage" })
  await tab.send("Page.addScriptToEvaluateOnNewDocument", { source: `(${holdFiles})()` })
  await tab.visit(address)
  return tab
}

describe("after a force quit", { concurrency: true }, () => {
  it("a night has its stall, its purse and its tickets", () => Browser.use(async browser => {
    let tab = await browser.open("/?night")
    await sleep(firstWrite)
    await click(tab, "Hint")
    for (let count = 0; count < 3; count++) await toss(tab, "Red", tooFar)
    await win(tab, firstStall)
    assert.equal((await texts(tab, ".finish p"))[0], "7 tosses win the lollipop.")
    await click(tab, "Next stall")
    await forceQuit(browser)

    tab = await browser.open("/?night")
    await expectSoon(() => nightBar(tab), ["1", "2 of 5", "15", "1", "none"])
  }))

  it("a won round has its prize, and the next has its go", () => Browser.use(async browser => {
    let tab = await browser.open("/?round=1")
    await toss(tab, "Red", roundOne.Red)
    await sleep(firstWrite)
    await win(tab, { Yellow: roundOne.Yellow, Blue: roundOne.Blue })
    await click(tab, "Next round")
    await sleep(1000)
    await toss(tab, "Red", tooFar)
    await forceQuit(browser)

    tab = await browser.open("/")
    await expectSoon(() => floor(tab), [1, "1 of 9", "1"])
    assert.deepEqual(await texts(tab, "[aria-current=true]"), ["2"])
    await click(tab, "Round 1, bear won")
    assert.deepEqual(await floor(tab), [0, "2 of 9", "0"])
  }))

  it("a finished night's stall can be practiced, and the next night goes on", () => Browser.use(async browser => {
    let tab = await browser.open("/?night")
    await win(tab, firstStall)
    await pressAndWait(tab, "Next stall")
    for (let count = 0; count < 4; count++) {
      await click(tab, "Walk on")
      await pressAndWait(tab, "Give it up")
    }

    await pressAndWait(tab, "Next night")
    await click(tab, "Hint")
    await forceQuit(browser)

    tab = await openWithFilesHeld(browser, "/?stall=1-3")
    await tab.run(() => letFilesCome())
    await expectSoon(() => texts(tab, "h1"), ["Practice: night 1, stall 3"])
    await click(tab, "Night at the fair")
    assert.deepEqual(await nightBar(tab), ["2", "1 of 5", "21", "0", "5"])
  }))

  it("nothing that's pressed before the play comes back loses it, nor does another force quit", () => Browser.use(async browser => {
    let tab = await browser.open("/?round=1")
    await toss(tab, "Red", roundOne.Red)
    await click(tab, "Night at the fair")
    await click(tab, "Hint")
    await launch(tab, "Red", tooFar)
    await click(tab, "Round 1")
    await click(tab, "Hint")
    await forceQuit(browser)

    for (const isLast of [false, true]) {
      tab = await openWithFilesHeld(browser, "/")
      await launch(tab, "Blue", tooFar)
      await click(tab, "Round 2")
      await click(tab, "Hint")
      await click(tab, "Night at the fair")
      await launch(tab, "Yellow", tooFar)
      if (!isLast) await forceQuit(browser)
    }

    await tab.run(() => letFilesCome())
    await expectSoon(() => nightBar(tab), ["1", "1 of 5", "20", "0", "none"])
    await click(tab, "Round 1")
    assert.deepEqual(await floor(tab), [1, "3 of 9", "2"])
  }))
})
