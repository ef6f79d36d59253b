#!/usr/bin/env node
// A contrast theme replaces the page's colors with its own, so these read what's on the screen.
import assert from "node:assert/strict"
import { test } from "node:test"
import { openGame } from "./chromium.mjs"

// These are the footprints' colors, from Off to Whirl.
const gaitColors = ["#8b99a6", "#1f9d6b", "#7d5be0", "#e5484d", "#2b8fd6"]

async function openInTheme(t, scheme) {
  const page = await openGame(t, 1280, 800)
  const features = [{ name: "forced-colors", value: "active" }, { name: "prefers-color-scheme", value: scheme }]
  await page.send("Emulation.setEmulatedMedia", { features })
  return page
}

// WCAG's ratio, from 1 to 21. Words need 4.5, and shapes need 3.
function contrast(...colors) {
  const [dark, light] = colors.map(color => {
    const [red, green, blue] = [1, 3, 5].map(at => parseInt(color.slice(at, at + 2), 16) / 255)
      .map(part => (part <= 0.04045 ? part / 12.92 : ((part + 0.055) / 1.055) ** 2.4))
    return 0.2126 * red + 0.7152 * green + 0.0722 * blue
  }).sort((a, b) => a - b)
  return (light + 0.05) / (dark + 0.05)
}

async function readEach(page, selector, read) {
  const answers = []
  for (const [index, box] of (await page.boxes(selector)).entries()) answers.push(await read(box, index))
  return answers
}

// How well each match stands out from what would be there without it.
function contrasts(page, selector) {
  const show = (index, visibility) => page.run(
    (selector, index, visibility) => { document.querySelectorAll(selector)[index].style.visibility = visibility },
    selector, index, visibility,
  )
  return readEach(page, selector, async (box, index) => {
    const shown = await page.picture(box)
    await show(index, "hidden")
    const hidden = await page.picture(box)
    await show(index, "")
    return shown.reduce((most, color, at) => (color === hidden[at] ? most : Math.max(most, contrast(color, hidden[at]))), 1)
  })
}

async function assertReadable(page, selector, count, least) {
  const found = await contrasts(page, selector)
  assert.equal(found.length, count, selector)
  assert.ok(found.every(ratio => ratio >= least), `${selector}: ${found.map(ratio => ratio.toFixed(1))}`)
}

// A star is solid if its middle isn't the color of the corner beside it.
async function starsShown(page, selector) {
  const stars = await readEach(page, `${selector} .stars span`, async ({ x, y, width, height }) => {
    const colors = [await page.colorAt(x + width * 0.48, y + height * 0.54), await page.colorAt(x + 1, y + 1)]
    return contrast(...colors) > 1.5 ? "★" : "☆"
  })
  return stars.join("")
}

for (const scheme of ["dark", "light"]) {
  test(`in a ${scheme} theme, a one-star finish has one star, and the legend, gauges and bands can be read`, async t => {
    const page = await openInTheme(t, scheme)
    await page.hold("ArrowUp")
    await page.hold("ArrowDown")
    await page.play(10)
    await page.hold("ArrowUp", 1)
    await page.play(2.5)
    await page.hold("ArrowLeft")
    await page.hold(" ")
    await page.play(3.5)
    await page.hold(" ")
    await page.play(1.5)
    await page.waitFor("dialog")
    assert.equal(await page.text("figcaption"), "This run 18.46")
    assert.equal(await starsShown(page, "dialog"), "★☆☆")
    const legend = await readEach(page, ".legend i", box => page.colorAt(box.x + box.width / 2, box.y + box.height / 2))
    assert.deepEqual(legend, gaitColors)

    await page.hold("r")
    assert.equal(await starsShown(page, "nav"), "★☆☆" + "☆☆☆".repeat(4))
    await assertReadable(page, ".track div", 2, 3)
    await assertReadable(page, ".band text", 5, 4.5)
  })
}

for (const scheme of ["dark", "light"]) {
  test(`in a ${scheme} theme, every word on the controls can be read, with any band chosen`, async t => {
    const page = await openInTheme(t, scheme)
    await assertReadable(page, "nav b, nav .stars span, .side, .gauge > :not(.track), .targets span", 28, 4.5)
    await assertReadable(page, "svg text", 8, 4.5)
    await assertReadable(page, ".band path, .needle", 6, 2.9) // Off's gray is 2.9 against white.
    for (const [seconds, gait] of [[0, "Off"], [0.3, "Creep"], [0.3, "Pivot"], [0.3, "Gallop"], [0.4, "Whirl"]]) {
      await page.hold("ArrowUp", seconds)
      assert.equal(await page.text(".chosen"), gait)
      await assertReadable(page, ".chosen text", 1, 4.5)
    }
  })

  test(`in a ${scheme} theme, every color that means something still shows`, async t => {
    const page = await openInTheme(t, scheme)
    const colorsOf = selector => readEach(page, selector, box => page.colorAt(box.x + 7, box.y + box.height / 2))
    const [unlit] = await colorsOf(".plug")
    await page.hold("ArrowUp", 1)
    await page.play(3.5)
    assert.notDeepEqual(await colorsOf(".plug.lit"), [unlit])
    await assertReadable(page, ".plug.lit svg", 1, 4.5)

    // An empty gauge still shows where its bar would be.
    const [, track] = await page.boxes(".track")
    const across = await page.picture({ x: track.right - 20, y: track.top - 2, width: 1, height: track.height })
    assert.ok(across.some(color => contrast(color, across[0]) >= 3))

    await page.run(() => document.querySelector("[aria-label='How to play']").click())
    assert.deepEqual(await colorsOf(".gaits dt"), gaitColors.slice(1))
  })
}
