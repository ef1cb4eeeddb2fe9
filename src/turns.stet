// Reports take turns, so that however many are asked for, there's a connection left to record a
// move.
import error
import server/slots

// A report on the past may take seconds, so quick ones have a queue of their own.
pub type Queue = history | stock

// Between them, the queues use at most half of the database's 16 connections.
const at_once = 4
const longest_wait = 25s

pub inline fn wait_for<R>(queue: Queue, report: fn() -> R fails error.Error) -> R {
  slots.run_when_free(queue.name, () => at_once, longest_wait, report)
    else fail error.unavailable("too many reports are waiting", code: "busy")
}
