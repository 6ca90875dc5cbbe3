#!/usr/bin/env node
// An arrow between two names has to point at where the flow goes. Right-to-left text can reorder
// the names on the screen, which only shows in where the browser puts each letter.
import assert from "node:assert/strict"
import { withPage } from "./lib/chromium.mjs"

// The next three functions run in the page.

async function click(selector, text = "") {
  const element = [...document.querySelectorAll(selector)].findLast(it => it.textContent.includes(text))
  element.focus()
  element.click()
  await new Promise(done => requestAnimationFrame(() => setTimeout(done)))
}

function fill(selector, text) {
  const field = document.querySelector(selector)
  field.focus()
  field.value = text
  field.dispatchEvent(new InputEvent("input", { bubbles: true }))
}

// For each arrow under `selector`, the names at its tail and its head on the screen.
function arrowsOnScreen(selector, names) {
  const arrows = []
  for (const element of document.querySelectorAll(selector)) {
    for (const node of element.childNodes) {
      if (node.nodeType !== Node.TEXT_NODE || !node.data.includes("→")) continue
      element.style.whiteSpace = "nowrap"
      const boxesOf = word => [...node.data.matchAll(RegExp.escape(word))].map(found => {
        const range = new Range()
        range.setStart(node, found.index)
        range.setEnd(node, found.index + word.length)
        return range.getBoundingClientRect()
      })

      const nameBy = gap => names.find(name => boxesOf(name).some(box => gap(box) > -1 && gap(box) < 8))
      for (const arrow of boxesOf("→")) {
        arrows.push([nameBy(box => arrow.left - box.right), nameBy(box => box.left - arrow.right)])
      }

      element.style.whiteSpace = ""
    }
  }

  return arrows
}

const sites = [
  ["Well", "Tank", "Cooling", "Sewer"],
  ["באר", "מיכל", "קירור", "ביוב"],
  ["بئر", "خزان", "تبريد", "مجاري"],
  ["באר", "Tank", "קירור", "ביוב"],
  ["بئر", "خزان", "Cooling", "مجاري"],
]

await withPage(async run => {
  for (const names of sites) {
    const [well, tank, cooling, sewer] = names
    const expectArrows = async (selector, wanted) =>
      assert.deepEqual(await run(arrowsOnScreen, selector, names), wanted)

    await run(click, "[aria-label=File]")
    await run(click, "[role=menuitem]", "Open a file")
    await run(fill, "textarea", `${well},${tank},100\n${tank},${cooling}\n${cooling},${tank}\n${cooling},${sewer}`)
    await run(click, "dialog .primary")
    await run(click, "#flow-2-3")
    await expectArrows(".plan strong", [[tank, cooling]])
    await expectArrows(".plan small", [[cooling, tank]])
    await expectArrows("#details", [[tank, cooling]])
  }
})
