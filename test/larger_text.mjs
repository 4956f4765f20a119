#!/usr/bin/env node
// From 320 px wide, with text of up to 24 px, nothing is cut off or has to be scrolled to sideways.
import { withTab } from "./support/chromium.mjs"

const places = { L: "left", R: "right", ".": "counter" }

// A load is written with L, R or a dot for each word of the plea.
const loadOf = text => [...text].map(code => places[code])

// Morning no. 1 at a stall, counting from 0, after these weighings and perhaps the naming of a letter.
function roundAt(stall, loads = [], named) {
  const catches = [..."CEEHRIN".slice(0, stall)].map(letter => {
    return { letter: letter.charCodeAt(0), weighings: 0, is_certain: false, apologies: 0 }
  })

  return { seed: 1, catches, visit: { loads: loads.map(loadOf), named: named?.charCodeAt(0) } }
}

const complaintAgainstWeights = ".....R......L.........."
const allAgainstShine = "LLLLLLLLLLLLLLLLLLLLLLR"
const fatherAgainstNever = ".L.......R............."
const sitAgainstEat = ".LR."
const eatAgainstRest = "..LR"
const noAgainstOne = "LR....."
const goesAgainstHere = "..L.R.."

// For each stall: how many words and weighings it has, and its false letter.
const stalls = [[23, 5, "C"], [17, 4, "E"], [11, 3, "E"], [14, 3, "H"], [11, 4, "R"], [4, 2, "I"], [7, 3, "N"]]

// The same loads are drawn on each run. They go from a word or two on each pan to all the words.
let seed = 1
const below = limit => (seed = seed * 48271 % 2147483647) % limit

function drawLoads(words, count) {
  return Array.from({ length: count }, (_, at) => {
    const choices = "LR" + ".".repeat(Math.round((count - 1 - at) * words / 8))
    const codes = Array.from({ length: words - 2 }, () => choices[below(choices.length)])
    for (const pan of "LR") codes.splice(below(codes.length + 1), 0, pan)
    return codes.join("")
  })
}

// Each has a round, the buttons that lead from there to the screen, and what has to be on it.
const screens = [
  {
    name: "the casebook, after two long words",
    round: roundAt(0, [complaintAgainstWeights], "C"),
    presses: ["Look back"],
    shows: ["COMPLAINT", "WEIGHTS", "weighed 8", "weighed 7", "A lucky guess", "He would have weighed"],
  },
  {
    name: "the casebook, after a big heap",
    round: roundAt(0, [complaintAgainstWeights, allAgainstShine, fatherAgainstNever], "C"),
    presses: ["Look back"],
    shows: ["Try 1", "FATHER"],
  },
  { name: "the last screen", round: roundAt(7), shows: ["Walk another morning"] },
  { name: "the question", round: roundAt(7), presses: ["Walk another morning"], shows: ["Leave it"] },
  { name: "the first screen", shows: ["Begin the round"] },
  { name: "the rules", round: roundAt(0), presses: ["Rules"], shows: ["Back to the market"] },
  { name: "the empty casebook", round: roundAt(0), presses: ["Casebook"], shows: ["Nothing is written"] },
  {
    name: "the casebook, after a proof",
    round: roundAt(5, [sitAgainstEat, eatAgainstRest], "I"),
    presses: ["Look back"],
    shows: ["Proved by the balance"],
  },
  { name: "the naming", round: roundAt(1), presses: ["Name the false letter", "E"], shows: ["Name E"] },
  { name: "a catch", round: roundAt(3, [], "H"), shows: ["The H is hollow."] },
  { name: "an apology", round: roundAt(6, [], "T"), shows: ["The T is true."] },
  {
    name: "the casebook, with a weight held back",
    round: roundAt(6, [noAgainstOne, goesAgainstHere], "T"),
    presses: ["Look back"],
    shows: ["will show its weight"],
  },
  ...stalls.flatMap(([words, weighings, letter], stall) => {
    const loads = drawLoads(words, weighings)
    return [
      { name: "Salim's load", round: roundAt(stall), presses: ["Let Salim load the pans"], shows: ["is pinned"] },
      { name: "a full ledger", round: roundAt(stall, loads), shows: ["Your ledger"] },
      { name: "the casebook", round: roundAt(stall, loads, letter), presses: ["Look back"], shows: ["Try 1"] },
    ].map(screen => ({ ...screen, name: `${screen.name} at stall ${stall + 1}` }))
  }),
]

// Two phones, then widths at which 24 px text has only just got a wider layout, and a phone on its side.
const sizes = [
  ...[320, 360].flatMap(width => [16, 20, 24].map(textSize => [width, 640, textSize])),
  [560, 800, 24],
  [870, 800, 24],
  [640, 320, 24],
]

// This runs in the page. It lists what's wrong with the open dialog, or else with the screen, and
// gives the size of the smallest text that isn't on a strip.
function measure(shows) {
  const top = document.querySelector("dialog[open]") ?? document.body
  const faults = shows.filter(text => !top.textContent.includes(text)).map(text => `"${text}" is missing`)
  const isWithin = (box, outer) => box.left > outer.left - 1 && box.right < outer.right + 1
  let smallest = Infinity
  for (const element of [top, ...top.querySelectorAll(":not(svg *)")]) {
    const [box, style] = [element.getBoundingClientRect(), getComputedStyle(element)]

    // It's hidden, or only for a screen reader.
    if (box.width <= 1) continue
    const note = fault => {
      faults.push(`<${element.localName} class="${element.classList}"> "${element.textContent.slice(0, 24)}" ${fault}`)
    }

    if (!isWithin(box, { left: 0, right: document.documentElement.clientWidth })) note("is off the screen")
    if (style.overflowX !== "visible" && element.scrollWidth > element.clientWidth) note("is cut off sideways")
    if (style.overflowY === "hidden" && element.scrollHeight > element.clientHeight) note("is cut off below")
    if (element.matches(".glass, .portrait") && !isWithin(box, element.parentElement.getBoundingClientRect())) {
      note("spills out of its place")
    }

    if (element.matches(".dish .glass") && parseFloat(style.fontSize) < 10) note("is too small to read")
    if (element.matches(".glass *")) continue
    for (const text of [...element.childNodes].filter(node => node instanceof Text && node.data.trim())) {
      const range = new Range()
      range.selectNode(text)
      if (!isWithin(range.getBoundingClientRect(), box)) note("has text that spills out")
      smallest = Math.min(smallest, parseFloat(style.fontSize))
    }
  }

  return { faults, smallest }
}

await withTab(async tab => {
  for (const { name, round, presses = [], shows } of screens) {
    await tab.open({ round })
    for (const label of presses) await tab.press(label)
    await tab.until(shows => {
      const text = document.body.textContent
      return !text.includes("Salim is thinking") && shows.every(part => text.includes(part))
    }, shows)

    for (const [width, height, textSize] of sizes) {
      await tab.resize(width, height, textSize)
      const { faults, smallest } = await tab.run(measure, shows)

      // The page's smallest print is seven tenths of the reader's size.
      if (smallest < textSize * 0.7 - 0.01) faults.push(`some text has shrunk to ${smallest} px`)
      if (faults.length === 0) continue
      console.log(`${name}, at ${width} px with ${textSize} px text: ${faults[0]} (${faults.length} in all)`)
      process.exitCode = 1
    }
  }
})
