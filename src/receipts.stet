// The reply to a record. It's made after the record is committed, so no check can refuse or undo
// one.
import json { Json }
import server/db { Tx }
import server/http { Created }
import ./access { User }
import ./breach_views { BreachView }
import ./core/history { ContainerId }
import ./core/period { Period }
import ./core/place { LocationId }
import ./database
import ./inputs { Time }
import ./sites

pub data Saved is Json { event_id: Int, at: Moment, container_ids: List<ContainerId> }

pub data Receipt {
  event_id: Int,
  at: Moment,
  container_ids: List<ContainerId>,
  out_of_order: List<ContainerId>,
  breaches_from: Moment,
  breaches: List<BreachView>,  // From then on, wherever its containers have been since the event.
}

pub Receipt is Json

const longest_look_back = 24h * 31

pub fn receipt(_: User, edit tx: Tx, saved: Saved) -> Created<Receipt>? {
  // A reply doesn't wait its turn, so it reads just what's since its event and in the last 31 days.
  claim before sites.recorded(_, read_for, _) {
    any database.now(_) returned time {
      every at: Time {
        read_for.covers(at) == (saved.at <= at and time - 24h * 31 <= at <= max(time, saved.at))
      }
    }
  }

  // It reports on all of the time that was read, and says when that starts.
  claim if succeeds {
    result is some(reply) and any breach_views.report(building, _, during, _) returned found {
      reply.value.breaches == found
        and reply.value.breaches_from == during.from
        and any sites.recorded(_, read_for, without_container) returned loaded {
          loaded == building and read_for == during and without_container is none
        }
    }
  }

  now = max(database.now(edit tx), saved.at)  // The clock may have been set back.
  window = Period { from: max(saved.at, now - longest_look_back), until: now + 1us }
  visited = tx.all<LocationId>("""
    select around.id from {access.locations()} around
    where around.id in (
      select unnest(location.inside || location.id)
      from {access.stays()} join {access.locations()} on location.id = stay.location_id
      where stay.container_id = any({saved.container_ids})
        and (stay.ends_at is null or stay.ends_at > {saved.at}))
    """)

  recorded = sites.recorded(edit tx, window)
  checked = recorded.locations.filter(location => visited.has(location.id))
  Created(Receipt {
    event_id: saved.event_id,
    at: saved.at,
    container_ids: saved.container_ids,
    out_of_order: placed_later(edit tx, saved.event_id),
    breaches_from: window.from,
    breaches: breach_views.report(recorded, checked, window, now),
  })
}

// The containers of a move or a removal that were delivered, moved or removed after it. That may
// mean that its date is wrong.
fn placed_later(edit tx: Tx, event_id: Int) -> List<ContainerId> {
  tx.all<ContainerId>("""
    select own.container_id
    from {access.events()} join {access.event_containers()} own on own.event_id = event.id
    where event.id = {event_id} and event.action in ('moved', 'removed') and exists (
      select 1
      from {access.event_containers()} link join {access.events()} later on later.id = link.event_id
      where link.container_id = own.container_id and later.at > event.at
        and later.action in ('delivered', 'moved', 'removed') and later.voided_at is null)
    order by own.container_id
    """)
}
