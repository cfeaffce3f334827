#!/usr/bin/env node
// Fills the built server as one engineer's script could, and fails if a call then takes much longer
// than one that it should match. Every other writer waits for a save, so a slow one stalls the team.
import { spawn } from "node:child_process"
import { mkdtempSync, rmSync } from "node:fs"
import { tmpdir } from "node:os"
import { setTimeout as sleep } from "node:timers/promises"

const many = 12_000
const admin = { email: "admin@example.com", password: "a-long-password" }

// Starts a server, and returns a function that calls it as the admin.
async function start(port) {
  const folder = mkdtempSync(`${tmpdir()}/scale-`)
  const env = { PORT: port, DATA: `${folder}/data`, ADMIN_EMAIL: admin.email, ADMIN_PASSWORD: admin.password }
  const server = spawn(process.env.PROGRAM, { env, stdio: "ignore" })
  process.on("exit", () => {
    server.kill("SIGKILL")
    rmSync(folder, { recursive: true, maxRetries: 5 })
  })

  const origin = `http://127.0.0.1:${port}`
  for (let tries = 0; tries < 300 && !(await fetch(`${origin}/healthz`).catch(() => false)); tries++) {
    await sleep(100)
  }

  const headers = { "content-type": "application/json", origin }
  async function call(path, input = {}) {
    const reply = await fetch(`${origin}/_calls/${path}`, { method: "POST", headers, body: JSON.stringify(input) })
    const text = await reply.text()
    if (!reply.ok) throw new Error(`${path}: ${reply.status} ${text}`)
    headers.cookie ??= reply.headers.getSetCookie().map(cookie => cookie.split(";")[0]).join("; ")
    return text && JSON.parse(text)
  }

  await call("account/sign_in", admin)
  return call
}

async function repeat(count, step) {
  let next = 0
  await Promise.all(Array.from({ length: 32 }, async () => { while (next < count) await step(next++) }))
}

// The two take turns and only the best time of each counts, so a busy machine doesn't fail this.
async function expectAsFast(title, call, baseline) {
  const best = [Infinity, Infinity]
  for (let round = 0; round < 30; round++) {
    for (const [which, step] of [call, baseline].entries()) {
      const began = performance.now()
      await step(round)
      best[which] = Math.min(best[which], performance.now() - began)
    }
  }

  const isSlow = best[0] > 2 * best[1] + 1
  console.log(`${isSlow ? "SLOW" : "ok"}: ${title}: ${best[0].toFixed(1)} ms against ${best[1].toFixed(1)} ms`)
  if (isSlow) process.exitCode = 1
}

const longest = "x".repeat(500)
const daysAgo = count => new Date(Date.now() - count * 86_400_000).toISOString().slice(0, 10)
const report = (server, name) => server("spots/report", { details: { name, description: longest } })
const log = (server, age) =>
  server("entries/log", { details: { spot_id: server.build, day: daysAgo(age), minutes: 5, note: longest } })

const port = Number(process.env.PORT)
const [full, empty] = [await start(port), await start(port + 1)]
for (const server of [full, empty]) server.build = await report(server, "Build")
const expectUnslowed = (title, step) => expectAsFast(title, round => step(full, round), round => step(empty, round))

await repeat(many, number => log(full, 1 + number % 360))
await repeat(many, number => report(full, `Spot ${number}`))
await expectUnslowed("logging", server => log(server, 0))
await expectUnslowed("one press and Undo", async server => {
  await server("entries/delete", { seen: await server("entries/log_today", { spot_id: server.build, minutes: 5 }) })
})
await expectUnslowed("a week and Undo", async server => {
  const details = { spot_id: server.build, day: daysAgo(7), minutes: 5, note: longest }
  await server("entries/delete_all", { seen: await server("entries/log_week", { details }) })
})
await expectUnslowed("reporting a spot", (server, round) => report(server, `Another ${round}`))

// The board has to go through the spots once, as their overview does, and not once for each cleanup.
const finished = 300
await repeat(2 * finished, number => {
  return full("cleanups/propose", { details: { name: `Cleanup ${number}`, hours: 1, spots: [{ spot_id: full.build, percent: 100 }] } })
})
const board = () => full("board/show", { weeks: 12 })
const { proposed } = await board()
const ticked = proposed.slice(0, finished).map(row => row.cleanup)
await full("plans/commit", { seen: { ticked, estimate: { ...proposed[0].estimate, cost: 60 * finished } } })
for (const row of (await board()).committed) await full("plans/finish", { seen: row.cleanup })
await expectAsFast("the board", board, () => full("spots/overview"))

// Each of these has a turn behind all the others, which mustn't make it read the days again for each.
await full("spots/set_open", { seen: (await full("spots/list")).find(spot => spot.id === full.build), is_open: true })
const partial = []
await repeat(finished, async number => {
  const spots = [{ spot_id: full.build, percent: 1 }]
  partial.push(await full("cleanups/propose", { details: { name: `Part ${number}`, hours: 1, spots } }))
})
const lost = (await board()).unclaimed[full.build]
const saved = lost - partial.reduce(left => left - Math.floor(left / 100), lost)
await full("plans/commit", { seen: { ticked: partial, estimate: { cost: 60 * finished, saved, weeks: 12 } } })
for (const row of (await board()).committed) await full("plans/finish", { seen: row.cleanup })
await expectAsFast("the board with partial cleanups", board, () => full("spots/overview"))

process.exit()
