import ./design { Design }
import ./sample_courses { strewn }
import ./situations { rapports }

test "the search's shortcuts give just the leaps that the rules do, with every rapport" {
  set_time_limit(2m)
  row = "0".repeat(8)
  designs = [Design { far: row, middle: row + "0", near: row }]
    + List.filled_by(60, it => strewn(u64(it), 10))
  var wary_count = 0
  for design in designs {
    layout = Layout.of(design)
    surveyed = Survey(layout, 750)
    for number, found in surveyed.stances {
      stance = found else continue
      for i, rapport in rapports {
        allowed = surveyed.edges[number].filter(it => it.action == :leap and it.allows(i))
        ruled = layout.poles.filter_map(target => {
          if leap.plan(layout.poles, stance, rapport, target) is :ready(made) { made } else { none }
        })

        expect allowed.map(it => it.to) == ruled.map(it => stance_number(it.to))
        wary_count += allowed.count(it => it.allowed & far_reaching == 0)
      }
    }
  }

  expect wary_count > 100
}
