#!/usr/bin/env node
// Looks at the built site with forced colors, in both themes. Stet's test tabs can't force them.
import assert from "node:assert/strict"
import { writeFileSync } from "node:fs"
import { findChromium, withSite } from "./lib/chromium.mjs"
import { commonest, contrast, emulate, inkOf, legibility, pixelsOf } from "./lib/pixels.mjs"

if (!findChromium()) {
  writeFileSync(process.env.SKIP_FILE, "it needs Chromium")
  process.exit(0)
}

// Each screen, and something that it shows once it's ready.
const screens = {
  "Replay": ".needle",
  "Who may answer": ".circle",
  "Who waits": ".dot",
  "Who's overworked": ".talk",
  "Compare drafts": ".bar",
  "Targets": "#targets:not(:has(progress)) .strip",
  "Team": "#team",
}

let tab, theme

function expect(isTrue, what) {
  if (isTrue) return
  console.error(`In the ${theme} theme, expected that ${what}.`)
  process.exitCode = 1
}

function click(selector, text) {
  return tab.run((selector, text) => {
    [...document.querySelectorAll(selector)].find(it => it.textContent.includes(text)).click()
  }, selector, text)
}

async function show(screen) {
  await click("[role=tab]", screen)
  await tab.waitFor(screens[screen])
}

// A legend's swatches are plain to see, all differ, and have the colors of their marks.
async function checkLegend(marksOf, allMarks) {
  const colors = []
  for (const [swatch, marks] of Object.entries(marksOf)) {
    const [ink] = await inkOf(tab, `.legend ${swatch}`)
    colors.push(commonest(ink))
    expect(ink.length >= 8, `the swatch ${swatch} is plain to see`)
    if (!marks) continue
    const color = commonest((await inkOf(tab, marks, allMarks)).flat())
    expect(color !== undefined && color === commonest(ink), `${marks} matches its swatch`)
  }
  expect(new Set(colors).size === colors.length, `the swatches ${Object.keys(marksOf)} all differ`)
}

async function checkDrafts() {
  const [name] = await pixelsOf(tab, ".draft[aria-pressed=true] .draft-name")
  expect(legibility(name) >= 4.5, "the chosen draft's name can be read")
  const [chosen, other] = (await pixelsOf(tab, ".draft")).map(commonest)
  expect(contrast(chosen, other) >= 3, "the chosen draft stands out")
}

async function checkReplay() {
  await show("Replay")
  const [needle] = await inkOf(tab, ".needle")
  expect(needle.length >= 80, "the needle is plain to see")
  const hangUps = await inkOf(tab, ".hang-up")
  expect(hangUps.filter(ink => ink.length >= 16).length === 14, "14 hang-ups are marked")
  await checkLegend({ ".queued": ".chart rect", ".gone": ".hang-up" })

  // No Cree caller is on the map at 9:27:30, and a waiting caller's ring has their language's color.
  await checkLegend({
    ".ring": null,
    ".speaks-english": ".map .speaks-english circle:not(.ripple)",
    ".speaks-french": ".map .speaks-french circle:not(.ripple)",
    ".speaks-cree": null,
  }, ".thread, .ringing")
}

async function checkWaits() {
  await show("Who waits")
  const french = outcome => inkOf(tab, `figure:nth-child(2) .was-${outcome}`, ".dot")
  const [answered, abandoned] = [await french("answered"), await french("abandoned")]
  expect(answered.length === 102 && abandoned.length === 10, "102 French calls are answered, and 10 abandoned")
  const usual = commonest(answered.flat())
  expect(abandoned.every(ink => ink.length >= 49 && commonest(ink) !== usual), "each abandoned call stands out")

  // This draft leaves callers waiting at the close.
  await click(".draft", "Hold out for the best")
  await tab.waitFor(".dot.was-waiting")
  const outcomes = [".was-answered", ".was-abandoned", ".was-waiting"]
  await checkLegend(Object.fromEntries(outcomes.map(it => [it, `.dot${it}`])))
  for (const outcome of outcomes) {
    const [swatch, dot] = await tab.run(selectors => selectors.map(selector => {
      const { borderRadius, rotate, boxShadow } = getComputedStyle(document.querySelector(selector))
      return `${borderRadius} ${rotate} ${boxShadow}`
    }), [`.legend ${outcome}`, `.dot${outcome}`])
    expect(swatch === dot, `.dot${outcome} has its swatch's shape`)
  }
  await click(".draft", "Widen in steps")
}

async function checkLoads() {
  await show("Who's overworked")
  const kinds = [".speaks-english", ".speaks-french", ".speaks-cree", ".outage"]
  await checkLegend(Object.fromEntries(kinds.map(it => [it, `rect${it}`])))
}

async function checkPool() {
  await show("Who may answer")
  const areas = (await inkOf(tab, ".circle span")).map(ink => ink.length)
  const shares = areas.map(area => Math.round((11 * area) / areas.at(-1)))
  expect(`${shares}` === "3,6,8,11", "the circles show 3, 6, 8 and 11 agents")
}

// Runs in the page, in its usual look. A mark is an empty element that's drawn as a background.
function tagMarksAndWords() {
  for (const element of document.querySelectorAll(".app *")) {
    const { x, y, width, height } = element.getBoundingClientRect()
    const isInView = document.elementsFromPoint(x + width / 2, y + height / 2).includes(element)
    const style = getComputedStyle(element)
    if (Math.min(width, height) < 2 || !(isInView || style.pointerEvents === "none")) continue
    const hasBackground = style.backgroundColor !== "rgba(0, 0, 0, 0)" || style.backgroundImage !== "none"
    const hasWords = [...element.childNodes].some(it => it.nodeType === Node.TEXT_NODE && it.data.trim())
    if (element.closest(":disabled")) continue
    if (hasWords) element.dataset.words = element.textContent
    else if (hasBackground && !element.firstElementChild && !element.matches("input")) {
      element.dataset.mark = `${element.localName} in .${element.closest("[class]").classList[0]}`
    }
  }
}

// Whatever a screen draws in its usual look, it still draws with forced colors.
async function checkEverything(screen) {
  await emulate(tab, "none", theme)
  await show(screen)
  await tab.run(tagMarksAndWords)
  await emulate(tab, "active", theme)
  const named = async (tag, isLost) => {
    const names = await tab.run(tag => [...document.querySelectorAll(`[data-${tag}]`)].map(it => it.dataset[tag]), tag)
    return [...new Set(names.filter((_, at) => isLost[at]))]
  }
  const marks = await named("mark", (await inkOf(tab, "[data-mark]")).map(ink => ink.length === 0))
  expect(marks.length === 0, `${screen} keeps these marks: ${marks.join(", ")}`)
  const words = await named("words", (await pixelsOf(tab, "[data-words]")).map(pixels => legibility(pixels) < 4.5))
  expect(words.length === 0, `${screen} keeps these words: ${words.join(", ")}`)
}

await withSite(process.env.SITE, async openTab => {
  tab = await openTab()
  await tab.send("Emulation.setDeviceMetricsOverride", { width: 1280, height: 1200, deviceScaleFactor: 1, mobile: false })
  await tab.waitFor(".draft")
  const shown = await tab.run(() => [...document.querySelectorAll("[role=tab]")].map(it => it.textContent))
  assert.deepEqual(shown, Object.keys(screens))
  for (theme of ["light", "dark"]) {
    await emulate(tab, "active", theme)
    for (const check of [checkDrafts, checkReplay, checkWaits, checkLoads, checkPool]) await check()
    for (const screen of Object.keys(screens)) await checkEverything(screen)
  }
})
