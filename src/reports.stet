// What the building holds, what it has held, and what it's heading for.
import format { Flat }
import json { Json }
import server/db
import server/http { Request }
import ./access { User }
import ./breach_views { BreachView }
import ./core/incidents
import ./core/period { Period }
import ./core/place { LocationId }
import ./core/quantity { Quantity }
import ./core/rules { SubjectIds }
import ./core/site { Reading }
import ./core/stock { Scope }
import ./database
import ./inputs { Time }
import ./part_views { PartView }
import ./reads
import ./sites
import ./turns

pub fn add_routes(edit router: http.Router<Text>) {
  reads.add(edit router, "GET /totals", list_totals)
  reads.add(edit router, "GET /peaks", list_peaks)
  reads.add(edit router, "GET /breaches", list_breaches)
  reads.add(edit router, "GET /forecast", list_forecast)
}

data Total {
  location_id: LocationId,
  subject: Flat<SubjectIds>,
  scope: Scope,
  at: Moment,
  amount: Text,
  most: Quantity?,
  over_limit: Bool,
  parts: List<PartView>??,  // A class's are left out, and not null.
}

Total is Json {
  writes_null = true
  most as "max"
}

data Totals is Json { items: List<Total> }

fn Total.of(reading: Reading) -> Total {
  claim reading.measure.is_shown(reading.peak.amount, result.amount)
  claim result.over_limit == reading.is_over_limit
  claim part_views.are_shown(
    result.parts else none,
    reading.sum.subject,
    reading.parts,
    reading.measure,
  )

  parts = part_views.show(reading.sum.subject, reading.parts, reading.measure)
  Total {
    location_id: reading.sum.location_id,
    subject: Flat(reading.sum.subject.ids()),
    scope: reading.sum.scope,
    at: reading.peak.at,
    amount: reading.measure.show(reading.peak.amount),
    most: reading.most,
    over_limit: reading.is_over_limit,
    parts: parts.map(shown => some(shown)),
  }
}

data Instant is http.Query { at: Time? }

// A total is the peak of the shortest window there is.
fn list_totals(_: User, request: Request, instant: Instant) -> Totals {
  turns.wait_for(:stock, () => {
    at = instant.at else database.read_now()
    peaks_in(request, Period { from: at, until: at + 1us })
  })
}

data Window is http.Query { from: Time = inputs.earliest, until: Time? }

// The part of the window that has happened, which includes this instant.
fn Window.up_to(self, now: Moment) -> Period {
  claim every at: Time {
    if succeeds {
      result.covers(at) == (@from <= at <= now and period.is_before(at, @until))
    }
  }

  asked = inputs.period_of(@from, @until)
  asked.overlap(Period { from: inputs.earliest, until: now + 1us })
    else fail inputs.invalid("from", "can't be in the future")
}

fn list_peaks(_: User, request: Request, window: Window) -> Totals {
  turns.wait_for(:history, () => peaks_in(request, window.up_to(database.read_now())))
}

fn peaks_in(request: Request, window: Period) -> Totals {
  recorded = db.snapshot(tx => sites.recorded(edit tx, window))
  request.compute(() => Totals { items: recorded.peaks(window).map(Total.of) })
}

data Breaches is Json { items: List<BreachView> }

fn list_breaches(_: User, request: Request, asked: Window) -> Breaches {
  // The reply is the report on every location, from all that was recorded in the window that's
  // asked for.
  claim before breach_views.report(building, locations, during, as_of) {
    locations == building.locations
      and (any database.read_now() returned time { time == as_of })
      and (any Window.up_to(given, end) returned cut {
        given == asked and end == as_of and cut == during
      })
      and any sites.recorded(_, read_for, without_container) returned loaded {
        loaded == building and read_for == during and without_container is none
      }
  }

  claim if succeeds {
    any breach_views.report returned items { result.items == items }
  }

  turns.wait_for(:history, () => {
    now = database.read_now()
    window = asked.up_to(now)
    recorded = db.snapshot(tx => sites.recorded(edit tx, window))
    request.compute(() => {
      Breaches { items: breach_views.report(recorded, recorded.locations, window, now) }
    })
  })
}

// A plan fitted when it was made, but a later delivery, move or rule may have taken its room, or a
// void may have found none.
fn list_forecast(_: User, request: Request) -> Breaches {
  turns.wait_for(:stock, () => {
    window = Period { from: database.read_now() }
    forecast = db.snapshot(tx => sites.with_plans(edit tx, window, :outstanding))
    request.compute(() => {
      Breaches {
        items: incidents.at_locations(forecast, forecast.locations, window).map(BreachView.of),
      }
    })
  })
}
