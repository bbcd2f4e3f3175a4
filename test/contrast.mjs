#!/usr/bin/env node
// Goes round the built site, and measures each button's text against what's drawn behind it. A page
// test can't read colors.
import assert from "node:assert/strict"
import { withBrowser } from "./support/browser.mjs"

const leastContrast = 4.5
const states = { "at rest": [], "hovered over": ["hover"], focused: ["focus", "focus-visible"] }

// This runs in the page. The picture has to be of the page with its buttons' text hidden.
async function contrastsIn(picture) {
  const pen = new OffscreenCanvas(innerWidth, innerHeight).getContext("2d", { willReadFrequently: true })
  const bytes = Uint8Array.from(atob(picture), it => it.charCodeAt(0))
  pen.drawImage(await createImageBitmap(new Blob([bytes])), 0, 0)

  // This is WCAG's relative luminance, plus the 0.05 that its ratio adds.
  function lightAt(x, y) {
    const [r, g, b] = [...pen.getImageData(x, y, 1, 1).data].map(it => it / 255)
      .map(it => it <= 0.04045 ? it / 12.92 : ((it + 0.055) / 1.055) ** 2.4)
    return 0.2126 * r + 0.7152 * g + 0.0722 * b + 0.05
  }

  const found = [], walker = document.createTreeWalker(document.body, NodeFilter.SHOW_TEXT)
  for (let node; (node = walker.nextNode());) {
    const button = node.parentElement.closest("button:enabled"), range = new Range()
    range.selectNode(node)
    const box = range.getClientRects()[0]
    if (!button || !box || !node.data.trim()) continue
    const [x, y] = [box.x + box.width / 2, box.y + box.height / 2].map(Math.floor)
    if (!button.contains(document.elementFromPoint(x, y))) continue

    const behind = lightAt(x, y)
    pen.globalAlpha = 1
    for (let it = node.parentElement; it; it = it.parentElement) pen.globalAlpha *= getComputedStyle(it).opacity
    pen.fillStyle = getComputedStyle(node.parentElement).color
    pen.fillRect(x, y, 1, 1)
    const ink = lightAt(x, y)
    found.push({ text: node.data, contrast: Math.max(ink / behind, behind / ink) })
  }
  return found
}

// Gives a line for each button on show that's too faint in some state. One of them has to be `text`.
async function faults(tab, text) {
  await see(tab, text)
  const { root } = await tab.send("DOM.getDocument")
  const { nodeIds } = await tab.send("DOM.querySelectorAll", { nodeId: root.nodeId, selector: "button" })
  const lines = []
  for (const [state, forcedPseudoClasses] of Object.entries(states)) {
    await Promise.all(nodeIds.map(nodeId => tab.send("CSS.forcePseudoState", { nodeId, forcedPseudoClasses })))
    const { data } = await tab.send("Page.captureScreenshot", { optimizeForSpeed: true })
    const measured = await tab.run(contrastsIn, data)
    assert(measured.some(it => it.text === text), `"${text}" wasn't measured`)
    for (const it of measured.filter(it => it.contrast < leastContrast)) {
      lines.push(`"${it.text}", ${state}: ${it.contrast.toFixed(2)} to 1`)
    }
  }
  return lines
}

async function openGame(openTab, scheme) {
  const tab = await openTab(async send => {
    await send("Emulation.setDeviceMetricsOverride", { width: 1280, height: 1000, deviceScaleFactor: 1, mobile: false })
    await send("Emulation.setEmulatedMedia", {
      features: [{ name: "prefers-reduced-motion", value: "reduce" }, { name: "prefers-color-scheme", value: scheme }],
    })
  })
  await tab.send("DOM.enable")
  await tab.send("CSS.enable")
  await tab.run(() => {
    const sheet = new CSSStyleSheet()
    sheet.replaceSync("button, button * { -webkit-text-fill-color: transparent }")
    document.adoptedStyleSheets.push(sheet)
  })
  return tab
}

const fillStorage = tab => tab.run(() => {
  Storage.prototype.setItem = IDBObjectStore.prototype.put = () => {
    throw new DOMException("Storage is full.", "QuotaExceededError")
  }
})

const see = (tab, text) => tab.until(text => document.body.innerText.includes(text), text)

const press = (tab, label) => tab.until(label => {
  const button = [...document.querySelectorAll("button")].find(it => (it.ariaLabel ?? it.innerText) === label)
  button?.click()
  return button !== undefined
}, label)

async function drift(tab, words) {
  for (const word of words.split(" ")) {
    await tab.until(() => document.querySelector("#next-word")?.value === "")
    await tab.run(() => document.querySelector("#next-word").focus())
    await tab.send("Input.insertText", { text: word })
    await see(tab, "Drift by")
    await tab.run(() => document.querySelector(".word-field").requestSubmit())
  }
}

async function tour(tab) {
  const found = []
  const look = async text => found.push(...await faults(tab, text))
  async function visit(opener, closer) {
    await press(tab, opener)
    await look(closer)
    await press(tab, closer)
  }

  await look("Count a sheep")
  await drift(tab, "fee")
  await visit("Fresh night", "Keep drifting")
  await drift(tab, "ski sky")
  await look("Try this night again")
  await press(tab, "Try this night again")
  await drift(tab, "cash case space comet")
  await look("Copy the dream")
  await visit("Dream journal", "Back to bed")
  await visit("Your own night", "Cancel")
  await press(tab, "Try this night again")
  await see(tab, "Count a sheep")

  await fillStorage(tab)
  await drift(tab, "cash")
  await look("Dismiss")
  await visit("How to play", "Back to bed")
  await press(tab, "Dismiss")
  await tab.until(() => !document.body.innerText.includes("couldn't be saved"))
  return found
}

await withBrowser(async openTab => {
  for (const scheme of ["light", "dark"]) {
    assert.deepEqual({ [scheme]: await tour(await openGame(openTab, scheme)) }, { [scheme]: [] })
  }
})
