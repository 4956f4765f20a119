#!/usr/bin/env node
// From 320 px wide, with text of up to 24 px, nothing is cut off or has to be scrolled to sideways.
import { withTab } from "./support/chromium.mjs"

const places = { L: "left", R: "right", ".": "counter" }
const loadOf = marks => [...marks].map(mark => places[mark])

// Morning no. 1 at a stall, counting from 0, after these weighings and perhaps the naming of a letter.
function roundAt(stall, loads = [], named) {
  const catches = [..."CEEHRIN".slice(0, stall)].map(letter => {
    return { letter: letter.charCodeAt(0), weighings: 0, is_certain: false, apologies: 0 }
  })

  return { seed: 1, catches, visit: { loads: loads.map(loadOf), named: named?.charCodeAt(0) } }
}

const complaintAgainstWeights = ".....R......L.........."
const allAgainstShine = "LLLLLLLLLLLLLLLLLLLLLLR"
const fatherAgainstNever = ".L.......R............."

// Each has a round, the buttons that lead from there to the screen, and what has to be on it.
const screens = [
  {
    name: "the casebook, after two long words",
    round: roundAt(0, [complaintAgainstWeights], "C"),
    presses: ["Look back"],
    shows: ["COMPLAINT", "WEIGHTS", "weighed 8", "weighed 7", "A lucky guess", "He would have weighed"],
  },
  {
    name: "the casebook, after a big heap",
    round: roundAt(0, [complaintAgainstWeights, allAgainstShine, fatherAgainstNever], "C"),
    presses: ["Look back"],
    shows: ["Try 1", "FATHER"],
  },
  { name: "the last screen", round: roundAt(7), shows: ["Walk another morning"] },
]

const sizes = [320, 360].flatMap(width => [16, 20, 24].map(textSize => [width, 640, textSize]))

// This runs in the page, and lists what's wrong with the open dialog, or else with the screen.
function faults(shows) {
  const top = document.querySelector("dialog[open]") ?? document.body
  const found = shows.filter(text => !top.textContent.includes(text)).map(text => `"${text}" is missing`)
  for (const element of [top, ...top.querySelectorAll(":not(svg *)")]) {
    const box = element.getBoundingClientRect()

    // It's hidden, or only for a screen reader.
    if (box.width <= 1) continue
    const name = `<${element.localName} class="${element.classList}"> "${element.textContent.slice(0, 24)}"`
    if (box.left < -0.5 || box.right > innerWidth + 0.5) found.push(`${name} is off the screen`)
    if (getComputedStyle(element).overflowX !== "visible" && element.scrollWidth > element.clientWidth) {
      found.push(`${name} is cut off, or scrolls sideways`)
    }
  }

  return found
}

await withTab(async tab => {
  for (const { name, round, presses = [], shows } of screens) {
    await tab.open({ round })
    for (const label of presses) await tab.press(label)
    await tab.until(shows => {
      const text = document.body.textContent
      return !text.includes("Salim is thinking") && shows.every(part => text.includes(part))
    }, shows)

    for (const [width, height, textSize] of sizes) {
      await tab.resize(width, height, textSize)
      const found = await tab.run(faults, shows)
      if (found.length === 0) continue
      console.log(`${name}, at ${width} px with ${textSize} px text: ${found[0]} (${found.length} in all)`)
      process.exitCode = 1
    }
  }
})
