#!/usr/bin/env node
// A browser allows sound only after some kinds of input, so this counts the notes that it starts.
import assert from "node:assert/strict"
import { test } from "node:test"
import { setTimeout as sleep } from "node:timers/promises"
import { openGame } from "./chromium.mjs"

// Each noise's notes have a length of their own. A thump in a puddle is shorter than the others.
function listen() {
  const names = { 300: "hum", 140: "thump", 100: "thump" }
  const { start, stop } = OscillatorNode.prototype
  window.heard = new Set()
  OscillatorNode.prototype.start = function (time) {
    this.startTime = time
    start.call(this, time)
  }
  OscillatorNode.prototype.stop = function (time) {
    if (this.context.state === "running") heard.add(names[Math.round((time - this.startTime) * 1000)])
    stop.call(this, time)
  }
}

// Sound goes by the real clock, so this keeps the race's in step with it.
async function heardWithin(page, seconds) {
  for (let tenths = 0; tenths < seconds * 10; tenths++) await Promise.all([page.play(0.1), sleep(100)])
  return page.run(() => [...heard].sort())
}

const mouseDown = (page, x, y) =>
  page.send("Input.dispatchMouseEvent", { type: "mousePressed", x, y, button: "left", clickCount: 1 })

test("a first race by the mouse hums and thumps while the button is still down", async t => {
  const page = await openGame(t, 1280, 800)
  await page.run(listen)
  await mouseDown(page, 1144, 301)
  assert.deepEqual(await heardWithin(page, 4), ["hum", "thump"])
  assert.equal(await page.text(".rpm"), "212")
})

test("on a page that was left muted, the same press plays no note", async t => {
  const page = await openGame(t, 1280, 800)
  await page.run(() => document.querySelector("[aria-label=Mute]").click())
  await page.run(listen)
  await mouseDown(page, 1144, 301)
  assert.deepEqual(await heardWithin(page, 4), [])
  assert.equal(await page.text(".rpm"), "212")
})

test("a first race by a finger is heard once the finger has lifted", async t => {
  const page = await openGame(t, 390, 800)
  await page.run(listen)
  const [knob] = await page.boxes("[role=slider]")
  const touchPoints = [{ x: knob.x + knob.width * 0.6, y: knob.y + 20 }]
  await page.send("Input.dispatchTouchEvent", { type: "touchStart", touchPoints })
  await heardWithin(page, 1)
  await page.send("Input.dispatchTouchEvent", { type: "touchEnd", touchPoints: [] })
  assert.deepEqual(await heardWithin(page, 3), ["hum", "thump"])
})
