// A group's parts, as replies show them.
import json { Json }
import ./core/quantity { Measure }
import ./core/rules { Subject }
import ./core/stock { ClassId }
import ./core/sums { Part }

pub data PartView { class_id: ClassId, amount: Text }
pub PartView is Json

pub spec fn are_shown(
  views: List<PartView>?,
  subject: Subject,
  parts: [Part],
  measure: Measure,
) -> Bool {
  shown = views else return subject is :class(_)
  subject is :group(_) and shown.size == parts.size and every index, view in shown {
    view.class_id == parts[index].class_id and measure.is_shown(parts[index].amount, view.amount)
  }
}

// A class has no `parts` at all, but an empty group has an empty list.
pub fn show(subject: Subject, parts: [Part], measure: Measure) -> List<PartView>? {
  claim are_shown(result, subject, parts, measure)

  if subject is :class(_) { return none }
  parts.map(each => PartView { class_id: each.class_id, amount: measure.show(each.amount) })
}
