// What a player does and sees, in a tab from browser.mjs.

// Each aim is a direction in half degrees, an arc and a strength.
export const roundOne = { Red: [24, 68, 59], Yellow: [-9, 72, 70], Blue: [-20, 69, 35] }
export const firstStall = { Red: [19, 71, 44], Yellow: [-31, 70, 56], Blue: [-3, 71, 71] }
export const tooFar = [0, 65, 100]
export const wide = [80, 72, 15]

export function texts(tab, selector) {
  return tab.run(selector => [...document.querySelectorAll(selector)].map(each => each.textContent), selector)
}

// The night, the stall, the purse, the tickets and the best night's tickets.
export const nightBar = tab => texts(tab, ".night-bar dd")

// The hoops that are down, the bottles that are satisfied and the tosses.
export async function floor(tab) {
  return [(await texts(tab, "#stall .lying")).length, ...await texts(tab, ".tally dd")]
}

export function click(tab, name) {
  return tab.run(name => {
    [...document.querySelectorAll("button")].find(each => (each.ariaLabel ?? each.textContent).startsWith(name)).click()
  }, name)
}

export async function launch(tab, hoop, aim) {
  await click(tab, `${hoop} hoop`)
  for (const [index, setting] of aim.entries()) {
    await tab.run((index, setting) => {
      const slider = document.querySelectorAll(".slider input")[index]
      slider.value = setting
      slider.dispatchEvent(new Event("input", { bubbles: true }))
    }, index, setting)
  }

  await click(tab, "Toss")
}

export async function toss(tab, hoop, aim) {
  await launch(tab, hoop, aim)
  await tab.until(() => !document.querySelector(".message").textContent.endsWith("in the air…"))
}

export async function win(tab, aims) {
  for (const [hoop, aim] of Object.entries(aims)) await toss(tab, hoop, aim)
}
