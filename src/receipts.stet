// The reply to a record. It's made after the record is committed, so no check can refuse or undo
// one.
import json { Json }
import server/db { Tx }
import server/http { Created }
import ./access { User }
import ./breach_views { BreachView }
import ./core/history { ContainerId }
import ./core/period { Period }
import ./core/place { LocationId }
import ./database
import ./sites

pub data Saved is Json { event_id: Int, at: Moment, container_ids: List<ContainerId> }

pub data Receipt {
  event_id: Int,
  at: Moment,
  container_ids: List<ContainerId>,
  breaches: List<BreachView>,  // Since the event, wherever its containers have been since then.
}

pub Receipt is Json

pub fn receipt(_: User, edit tx: Tx, saved: Saved) -> Created<Receipt>? {
  // A reply doesn't wait its turn, so it reads just what's since its event and in the last 31 days.
  claim before sites.recorded(_, read_for, _) {
    any database.now(_) returned time {
      every at: Moment {
        read_for.covers(at) == (saved.at <= at and time - 24h * 31 <= at <= max(time, saved.at))
      }
    }
  }

  now = max(database.now(edit tx), saved.at)  // The clock may have been set back.
  window = Period { from: saved.at, until: now + 1us }
  visited = tx.all<LocationId>("""
    select around.id from {access.locations()} around
    where around.id in (
      select unnest(location.inside || location.id)
      from {access.stays()} join {access.locations()} on location.id = stay.location_id
      where stay.container_id = any({saved.container_ids})
        and (stay.ends_at is null or stay.ends_at > {saved.at}))
    """)

  recorded = sites.recorded(edit tx, window)
  checked = recorded.locations.filter(location => visited.has(location.id))
  Created(Receipt {
    event_id: saved.event_id,
    at: saved.at,
    container_ids: saved.container_ids,
    breaches: breach_views.report(recorded, checked, window, now),
  })
}
