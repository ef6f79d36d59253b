#!/usr/bin/env node
// A browser moves a tap to a control that's near it, and further for a wider finger.
import assert from "node:assert/strict"
import { test } from "node:test"
import { openGame } from "./chromium.mjs"

const knob = page => page.run(() => document.querySelector("[role=slider]").ariaValueNow)
const launderette = page => page.text("nav [aria-pressed=true] b")

test("a tap just inside the top of the scene doesn't open the launderette above it", async t => {
  const page = await openGame(t, 1180, 820)
  await page.hold("ArrowUp", 1)
  await page.tap(432, 74, 16)
  await page.play(0.5)
  assert.equal(await launderette(page), "Quick Wash")
  assert.deepEqual([await knob(page), await page.text("[role=timer]")], ["240", "1.50"])

  await page.tapOn("nav button:nth-child(2)", 16)
  assert.equal(await launderette(page), "Delicates")
})

test("a tap along the bottom of the scene neither starts a race nor turns the knob", async t => {
  const page = await openGame(t, 360, 640)
  await page.tap(140, 411, 16)
  assert.deepEqual([await page.text(".notice h2"), await knob(page)], ["Quick Wash", "0"])

  await page.hold("ArrowUp", 0.952)
  assert.equal(await knob(page), "228")
  await page.tap(50, 411, 16)
  assert.equal(await knob(page), "228")
})

test('a tap on the scene under "Carry on" leaves the race paused', async t => {
  const page = await openGame(t, 390, 800)
  await page.hold("ArrowUp", 1)
  await page.tapOn("[aria-label=Pause]")
  for (const [y, radius] of [[511.9, 0.5], [513, 12]]) {
    await page.tap(59, y, radius)
    assert.equal(await page.text(".notice h2"), "Paused")
  }

  await page.tap(59, 501, 12)
  assert.equal(await page.text(".notice h2"), undefined)
})

test("a tap on an outlet at the scene's edge moves the plug, and leaves the button beside it alone", async t => {
  // In a window this low, the nearest free outlet's socket is 19 pixels from the top of the scene.
  const page = await openGame(t, 1900, 530)
  await page.tapOn("nav button:nth-child(4)")
  await page.hold("ArrowUp", 1)
  await page.play(3.5)
  assert.equal(await page.text(".gauge:last-child b"), "0.0 m")
  await page.tap(420, 74, 16)
  assert.deepEqual([await launderette(page), await page.text(".gauge:last-child b")], ["Ironing Day", "0.4 m"])
})

// Places half a pixel inside the scene's edges and outside its notice's, with a control close by.
function placesNearControls() {
  const scene = document.querySelector("#scene")
  const controls = [...document.querySelectorAll("button, [role=slider]")].map(it => it.getBoundingClientRect())
  const places = []
  for (const [element, inset] of [[scene, 0.5], [document.querySelector(".notice"), -0.5]]) {
    if (!element) continue
    const { left, right, top, bottom } = element.getBoundingClientRect()
    for (let x = left + 20; x < right - 18; x += 30) places.push([x, top + inset], [x, bottom - inset])
    for (let y = top + 20; y < bottom - 18; y += 30) places.push([left + inset, y], [right - inset, y])
  }

  const isNear = (x, y, box) => x > box.left - 20 && x < box.right + 20 && y > box.top - 20 && y < box.bottom + 20
  return places.filter(([x, y]) => controls.some(box => isNear(x, y, box)))
}

// The focus counts too, since Space would press a button that had been given it.
function everythingShown() {
  const states = [...document.querySelectorAll("button, [role=slider]")].map(
    it => [it.ariaLabel, it.ariaPressed, it.ariaValueNow, it.matches(":focus") && !it.closest(".notice")],
  )
  return [document.querySelector("main").textContent, states]
}

for (const [width, height] of [[1180, 820], [820, 1180], [360, 640], [390, 800], [844, 390], [568, 320]]) {
  test(`at ${width} by ${height}, no tap on the scene works a control, whatever the race is doing`, async t => {
    const page = await openGame(t, width, height)
    const phases = { waiting: () => {}, running: () => page.hold("ArrowUp", 0.3), paused: () => page.hold("p") }
    for (const [phase, begin] of Object.entries(phases)) {
      await begin()
      const before = await page.run(everythingShown)
      for (const [x, y] of await page.run(placesNearControls)) {
        for (const radius of [0.5, 30]) {
          await page.tap(x, y, radius)
          assert.deepEqual(await page.run(everythingShown), before, `${phase}, at ${x}, ${y}, radius ${radius}`)
        }
      }
    }
  })
}
