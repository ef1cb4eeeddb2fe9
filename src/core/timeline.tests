import ./hours { Hour, during, hour }

fn span(amount: Int, from: Int, until: Int? = none) -> Span {
  Span { period: during(from, until), amount }
}

test "a spell lasts for as long as the total is over the limit, and being at it is allowed" {
  spans = [span(10, 0), span(5, 2, 6), span(1, 3, 4), span(2, 7)]
  expect spells_over(spans, during(0), 10) == [
    Spell { period: during(2, 6), peak: Peak { at: hour(3), amount: 16 } },
    Spell { period: during(7), peak: Peak { at: hour(7), amount: 12 } },
  ]
}

test "what leaves as something else arrives is never added to it" {
  spans = [span(8, 3), span(8, 0, 3)]
  expect peak(spans, during(0)) == Peak { at: hour(0), amount: 8 }
}

expect peak([], during(1, 2)) == Peak { at: hour(1), amount: 0 }

test "spells and peaks agree with adding up each hour" (
  drawn: [(u8, Hour, Hour)],
  from: Hour,
  most: u8,
) {
  spans = drawn.map(((amount, start, length)) => span(amount, start, start + length + 1))
  var expected = List<Spell>(), highest = Peak { at: hour(from), amount: 0 }, was_over = false
  for now in from..12 {
    total = drawn.sum(((amount, start, length)) => {
      if start <= now <= start + length { Int(amount) } else { 0 }
    })

    if total > highest.amount { highest = Peak { at: hour(now), amount: total } }
    if total > most {
      var spell = Spell {
        period: during(now, now + 1),
        peak: Peak { at: hour(now), amount: total },
      }

      if was_over and expected.pop() is some(earlier) {
        spell.period.from = earlier.period.from
        if earlier.peak.amount >= total { spell.peak = earlier.peak }
      }

      expected.push(spell)
    }

    was_over = total > most
  }

  expect spells_over(spans, during(from, 12), most) == expected
  expect peak(spans, during(from, 12)) == highest
}
