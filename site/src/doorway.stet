// What a visitor sees beside the forms for signing in.
import time { Date }
import ../../share/baseline { pace_of }
import ../../share/pace { Promise }
import ../../src/projects { Details, Summary }
import ./chart { Chart, Legend }
import ./layout { app_name }

pub view Doorway(children: view()) {
  (project, today) = example()

  <main class="doorway">
    <div class="stack tone-warning">
      <h1>{app_name}</h1>
      <p class="muted">
        "Every date that a project has promised, and where its rate of slipping would lead."
      </p>
      <div class="card stack wide-only" aria-hidden="true">
        <Chart class="small" project={project} today={today} reach={:to_finish}>
          view dot(_number) { <span class="small-dot"></span> }
        </Chart>
        <Legend projects={[project]}/>
      </div>
    </div>
    <div class="stack">children()</div>
  </main>
}

// A made-up project, to show what the charts look like, and the day of its latest forecast.
fn example() -> (Summary, Date) {
  first_monday = 20_822
  var promises = List<Promise>()
  for week, days_moved in [0, 0, 7, 7, 7, 18, 18, 21, 21, 28] {
    promises.push(Promise {
      made_on: Date.from_day_number(first_monday + 7 * week),
      finish: Date.from_day_number(first_monday + 100 + days_moved),
    })
  }

  today = promises.last()?.made_on else never
  project = Summary {
    id: "",
    details: Details { name: "An example" },
    status: :under_way,
    revision: 0,
    lead: "",
    is_mine: false,
    pace: pace_of(promises, [], today),
    promises,
    waiting_questions: 0,
    request: none,
    baselines: [],
  }

  (project, today)
}
