#!/usr/bin/env node
// An arrow between two names has to point at where the flow goes. Right-to-left text can reorder
// the names on the screen, which only shows in where the browser puts each letter.
import assert from "node:assert/strict"
import { withPage } from "./lib/chromium.mjs"

// The next four functions run in the page.

async function click(selector, text = "") {
  const element = [...document.querySelectorAll(selector)].findLast(it => it.textContent.includes(text))
  element.focus()
  element.click()
  await new Promise(done => requestAnimationFrame(() => setTimeout(done)))
}

function fill(selector, text) {
  const field = document.querySelector(selector)
  field.focus()
  field.value = text
  field.dispatchEvent(new InputEvent("input", { bubbles: true }))
}

function dismissNotices() {
  for (const button of document.querySelectorAll(".toast button")) button.click()
}

// For each arrow under `selector`, the names at its tail and its head on the screen.
function arrowsOnScreen(selector, names) {
  const arrows = []
  for (const element of document.querySelectorAll(selector)) {
    for (const text of element.childNodes) {
      if (text.nodeType !== Node.TEXT_NODE || !text.data.includes("→")) continue

      // A copy is measured, on one line, since a ribbon's tooltip has no place on the page.
      const line = document.body.appendChild(document.createElement("div"))
      line.style.cssText = `position: fixed; white-space: nowrap; direction: ${getComputedStyle(element).direction}`
      const node = line.appendChild(text.cloneNode())
      const boxesOf = word => [...node.data.matchAll(RegExp.escape(word))].map(found => {
        const range = new Range()
        range.setStart(node, found.index)
        range.setEnd(node, found.index + word.length)
        return range.getBoundingClientRect()
      })

      const nameBy = gap => names.find(name => boxesOf(name).some(box => gap(box) > -1 && gap(box) < 8))
      for (const arrow of boxesOf("→")) {
        arrows.push([nameBy(box => arrow.left - box.right), nameBy(box => box.left - arrow.right)])
      }

      line.remove()
    }
  }

  return arrows
}

const sites = [
  ["Well", "Tank", "Cooling", "Sewer"],
  ["באר", "מיכל", "קירור", "ביוב"],
  ["بئر", "خزان", "تبريد", "مجاري"],
  ["באר", "Tank", "קירור", "ביוב"],
  ["بئر", "خزان", "Cooling", "مجاري"],
]

// Names that begin or end in each direction, or in none, and ones with the unseen marks that steer it.
const oddNames = [
  "Well", "מיכל", "خزان", "١٢", "47", "קו 2", "3 مضخة", "Bay ביוב", "באר Two", "(קירור)", "ވަޅު", "𞤀𞤁",
  "\u200f58\u200f", "\u202ePump", "\u202bHall", "\u2069גינה", "\u2067חצר", "דוד\u2029מים", "61", "93",
]

async function paste(run, rows) {
  await run(click, "[aria-label=File]")
  await run(click, "[role=menuitem]", "Open a file")
  await run(fill, "textarea", rows.map(row => row.join("\t")).join("\n"))
  await run(click, "dialog .primary")
}

async function checkReturnPipe(run, names) {
  const [well, tank, cooling, sewer] = names
  await paste(run, [[well, tank, 100], [tank, cooling], [cooling, tank], [cooling, sewer]])
  await run(click, "#flow-2-3")
  assert.deepEqual(await run(arrowsOnScreen, ".plan strong", names), [[tank, cooling]])
  assert.deepEqual(await run(arrowsOnScreen, ".plan small", names), [[cooling, tank]])
  assert.deepEqual(await run(arrowsOnScreen, "#details", names), [[tank, cooling]])
}

// Whatever the page is showing, each arrow on it has to run along one of the flows.
async function checkEveryArrow(run, written) {
  const names = written.map(name => name.replace(/\p{Cf}/gu, "").replace("\u2029", " "))
  const flows = [[0, 1, 100], [1, 2, 60], [1, 3, ""], [1, 4, ""]]
  async function expectArrowsIn(part) {
    assert.notDeepEqual(await run(arrowsOnScreen, `${part} *`, names), [])
    for (const [tail, head] of await run(arrowsOnScreen, "body *", names)) {
      const isFlow = flows.some(([from, to]) => names[from] === tail && names[to] === head)
      assert(isFlow, `${tail} points at ${head}, with ${part} showing, in ${JSON.stringify(written)}`)
    }

    await run(dismissNotices)
  }

  async function merge(gone, kept) {
    await run(click, `#place-${gone + 1}`)
    await run(click, ".inspector button", "Merge into")
    await run(click, "[role=menuitem]", written[kept])
  }

  await paste(run, flows.map(([from, to, amount]) => [written[from], written[to], amount]))
  await run(fill, "[aria-label=Unit]", "ליטר")
  await run(click, "#flow-2-4")
  for (const part of [".inspector", ".plan", ".ribbon"]) await expectArrowsIn(part)
  await merge(2, 3)
  await expectArrowsIn(".toast")
  for (const chosen of ["#flow-1-2", "#place-2"]) {
    await run(click, chosen)
    await run(click, "[aria-label=Delete]")
    await expectArrowsIn(".toast")
    await run(click, "[aria-label=Undo]")
  }

  await merge(0, 1)
  await expectArrowsIn(".toast")
}

await withPage(async run => {
  for (const names of sites) await checkReturnPipe(run, names)
  for (const first of oddNames.keys()) {
    await checkEveryArrow(run, [0, 1, 2, 3, 4].map(at => oddNames[(first + at) % oddNames.length]))
  }
})
