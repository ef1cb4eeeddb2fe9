// Finds room for a delivery, or checks a move before it's made. Nothing is held by asking.
import error
import json { Json }
import sql { Row }
import server/db { Tx }
import server/http { Request }
import ./access { User }
import ./breach_views { BreachView }
import ./classes
import ./core/history { ContainerId }
import ./core/incidents
import ./core/period { Period }
import ./core/place { Location }
import ./core/placement { Load }
import ./core/quantity { Quantity }
import ./core/site { Site }
import ./core/stock { ClassId, Condition }
import ./database
import ./inputs { ContainerSize, Count, Time }
import ./reads
import ./sites
import ./turns

pub fn add_routes(edit router: http.Router<Text>) {
  reads.add(edit router, "GET /suggestions", suggest_for_delivery)
  reads.add(edit router, "GET /containers/:id/suggestions", suggest_for_move)
}

data Suggestions is Json { suggested: List<Location>, ruled_out: List<RuledOut> }
data RuledOut { location: Location, breaches: List<BreachView> }

data Goods is http.Query { class_id: ClassId, size: ContainerSize, count: Count = 1 }
data Stay is http.Query { from: Time?, until: Time? }

spec fn Stay.is_asked_for(self, period: Period) -> Bool {
  any database.read_now() returned now { inputs.is_stay_asked_for(period, @from, @until, now) }
}

fn suggest_for_delivery(_: User, request: Request, goods: Goods, stay: Stay) -> Suggestions {
  claim before suggest(building, tried) {
    sites.was_read_with_held_room(building, tried.period, none, none)
      and stay.is_asked_for(tried.period)
      and (tried.class_id, tried.bulk) == (goods.class_id, goods.size.times(goods.count))
      and tried.condition == :sealed
  }

  claim if succeeds {
    any suggest returned found { result.suggested == found.suggested }
  }

  turns.wait_for(:stock, () => {
    window = inputs.planned_stay(stay.from, stay.until, database.read_now())
    promised = db.snapshot(tx => {
      classes.named_by(edit tx, "class_id", goods.class_id).check_measure("size", goods.size)
      sites.with_plans(edit tx, window, :held)
    })

    load = Load {
      class_id: goods.class_id,
      condition: :sealed,
      bulk: goods.size.times(goods.count),
      period: window,
    }

    request.compute(() => suggest(promised, load))
  })
}

data Moving is Row { class_id: ClassId, size: Quantity, condition: Condition }

fn on_site(edit tx: Tx, id: ContainerId) -> Moving {
  error.found(tx.one<Moving>("""
    select class_id, size, condition
    from {access.containers()} join {access.stays()} on stay.container_id = container.id
    where container.id = {id} and stay.ends_at is null
    """))
}

fn suggest_for_move(_: User, request: Request, id: ContainerId, stay: Stay) -> Suggestions {
  claim before suggest(building, tried) {
    sites.was_read_with_held_room(building, tried.period, id, none)
      and stay.is_asked_for(tried.period)
      and any on_site(_, asked) returned found {
        asked == id
          and (tried.class_id, tried.bulk, tried.condition)
            == (found.class_id, found.size.times(1), found.condition)
      }
  }

  claim if succeeds {
    any suggest returned found { result.suggested == found.suggested }
  }

  turns.wait_for(:stock, () => {
    window = inputs.planned_stay(stay.from, stay.until, database.read_now())
    (moving, promised) = db.snapshot(
      tx => (on_site(edit tx, id), sites.with_plans(edit tx, window, :held, without_container: id))
    )

    load = Load {
      class_id: moving.class_id,
      condition: moving.condition,
      bulk: moving.size.times(1),
      period: window,
    }

    request.compute(() => suggest(promised, load))
  })
}

fn suggest(building: Site, load: Load) -> Suggestions {
  claim every location in result.suggested {
    location.level is :room | :cabinet and placement.fits(building, load, location)
  }

  claim every location in building.locations {
    if location.level is :room | :cabinet and placement.fits(building, load, location) {
      result.suggested.has(location)
    }
  }

  verdicts = placement.survey(building, load)
  Suggestions {
    suggested: verdicts.filter(each => each.obstacles.is_empty()).map(each => each.location),
    ruled_out: verdicts.filter(each => not each.obstacles.is_empty()).map(each => RuledOut {
      location: each.location,
      breaches: incidents.joined(each.obstacles).map(BreachView.of),
    }),
  }
}
