#!/usr/bin/env node
// A browser moves a tap to a control that's near it, and further for a wider finger.
import assert from "node:assert/strict"
import { test } from "node:test"
import { openGame } from "./chromium.mjs"

const knob = page => page.run(() => document.querySelector("[role=slider]").ariaValueNow)
const launderette = page => page.text("nav [aria-pressed=true] b")

test("a tap just inside the top of the scene doesn't open the launderette above it", async t => {
  const page = await openGame(t, 1180, 820)
  await page.hold("ArrowUp", 1)
  await page.tap(432, 74, 16)
  await page.play(0.5)
  assert.equal(await launderette(page), "Quick Wash")
  assert.deepEqual([await knob(page), await page.text("[role=timer]")], ["240", "1.50"])

  await page.tapOn("nav button:nth-child(2)", 16)
  assert.equal(await launderette(page), "Delicates")
})

test("a tap along the bottom of the scene neither starts a race nor turns the knob", async t => {
  const page = await openGame(t, 360, 640)
  await page.tap(140, 411, 16)
  assert.deepEqual([await page.text(".notice h2"), await knob(page)], ["Quick Wash", "0"])

  await page.hold("ArrowUp", 0.952)
  assert.equal(await knob(page), "228")
  await page.tap(50, 411, 16)
  assert.equal(await knob(page), "228")
})

test('a tap on the scene under "Carry on" leaves the race paused', async t => {
  const page = await openGame(t, 390, 800)
  await page.hold("ArrowUp", 1)
  await page.tapOn("[aria-label=Pause]")
  for (const [y, radius] of [[511.9, 0.5], [513, 12]]) {
    await page.tap(59, y, radius)
    assert.equal(await page.text(".notice h2"), "Paused")
  }

  await page.tap(59, 501, 12)
  assert.equal(await page.text(".notice h2"), undefined)
})
