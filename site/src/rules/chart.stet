// The quickest way to the lettuce, from everywhere that the rules let the lion go on a course.
import ./course { Layout }
import ./pole { Pole, Stance }
import ./rapport { Rapport }
import ./routing { Route, find_routes }
import ./situations { situation_of }
import ./survey { Action, Survey, head_in }

// The quickest way from somewhere. It begins with that action, after which the head is on `target`.
// `beats` is how many pass before the lift that wins, and `rearmost` is the head's lowest x until
// then.
pub data Way { action: Action, target: Pole, beats: Int, is_on_beat: Bool, rearmost: Int }

// It has a stance for each number that the lion can get to, and a route for each such situation in
// which it isn't stuck.
pub type Chart { stances: List<Stance?>, routes: List<Route?> }

pub fn Chart.new(layout: Layout, beat: Int) -> Chart {
  Chart.of(Survey(layout, beat), layout.lettuce)
}

fn Chart.of(take surveyed: Survey, lettuce: Pole) -> Chart {
  routes = find_routes(surveyed, lettuce)
  Chart { stances: take surveyed.stances, routes }
}

// It's none if the lion is stuck.
pub fn Chart.way(self, stance: Stance, rapport: Rapport) -> Way? {
  route = try @routes[situation_of(stance, rapport)]
  Way {
    action: route.action,
    target: head_in(route.next, @stances),
    beats: route.beats(),
    is_on_beat: route.is_on_beat(),
    rearmost: route.rearmost,
  }
}

// The poles that the head can land on.
pub fn Chart.landings(self) -> List<Pole> { Set.of(@stances.filter_map(it => it?.head)).keys() }
