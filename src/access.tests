import calls { Seen }
import server/access_test { Customer }
import server/request_search
import server/scenarios { anonymous, wait }
import server/two_worlds
import ./baselines
import ./helpers/accounts { invited, invited_with_id, signed_in }
import ./helpers/steps { asking, forecast, started }
import ./main { play }
import ./people
import ./projects { Details }
import ./questions

// This fails if a user can see or change what's another's, or use what's only for executives. It
// finds each export by itself.
test "each route keeps users apart" with scenarios {
  set_time_limit(5m)
  access_test.run(play, set_up_users, [
    :shared("/_calls/account/join"),
    :shared("/_calls/reset/*"),
  ])
}

test "no request breaks a rule or gets a 500" (seed: request_search.Seed) with scenarios {
  set_time_limit(10m)
  request_search.run(play, seed, set_up_users)
}

// This plays a scene twice, changing only a secret, and fails if any route then sends an outsider
// something different.
test "only executives can tell what someone's email address is" with scenarios {
  set_time_limit(5m)
  two_worlds.run(play, worlds => {
    (admin, bo) = (signed_in("admin"), invited("bo"))
    _ = worlds.secretly_either(
      owner: admin,
      outsiders: [bo, anonymous()],
      () => admin.post_call(Server.people.invite("Ann", "ann@example.com", :lead)),
      () => admin.post_call(Server.people.invite("Ann", "amy@example.com", :lead)),
    )
  })
}

test "a lead can't tell that another has a project, or what is said about it" with scenarios {
  set_time_limit(5m)
  two_worlds.run(play, worlds => {
    (admin, ann, bo) = (signed_in("admin"), invited("ann"), invited("bo"))
    forecast(bo, started(bo, "Beacon"), "2027-06-01")
    _ = worlds.secretly(owner: ann, outsiders: [bo, anonymous()], () => {
      atlas = started(ann, "Atlas")
      forecast(ann, atlas, "2027-04-30", "The vendor is late.")
      question_id = admin.send(Server.questions.ask(atlas, 1, "Which vendor?"))
      ann.post_call(Server.questions.answer(atlas, question_id, "Acme."))
    })
  })
}

test "a lead can't tell that another has asked for a baseline, or what was decided" with scenarios {
  set_time_limit(5m)
  two_worlds.run(play, worlds => {
    (admin, ann, bo) = (signed_in("admin"), invited("ann"), invited("bo"))
    (atlas, beacon) = (started(ann, "Atlas"), started(bo, "Beacon"))
    for finish in ["2027-06-01", "2027-07-01"] {
      wait(24h)
      forecast(ann, atlas, finish)
      forecast(bo, beacon, finish)
    }

    _ = worlds.secretly(owner: ann, outsiders: [bo, anonymous()], () => {
      admin.send(Server.baselines.decline(atlas, ann.send(asking(atlas, 2)), "Not yet."))
      admin.post_call(Server.baselines.agree(atlas, ann.send(asking(atlas, 2))))
    })
  })
}

// List what a lower role may use after `except`, so that a route that's added later is refused too.
const only_for_admins = """
  /_calls/people/* except /_calls/people/list /_calls/people/invite /_calls/people/withdraw
  /_calls/people/set_disabled
  """

// This is called for each of two users, on one server. If the test can't make an export work, it
// prints a line to add here, and a release waits for that.
fn set_up_users(name: Str) -> Customer {
  ((lead, lead_id), signed_out, admin) =
    (invited_with_id(name), invited("old-{name}"), signed_in("admin"))
  expect signed_out.post("/_calls/sign_out", "").status() == 204
  clerk = invited("clerk-{name}", :executive)
  (leaver, leaver_id) = invited_with_id("left-{name}", :executive)
  project_id = lead.send(Server.projects.start(Details { name: "{name}'s project" }, lead_id))
  forecast(lead, project_id, "2027-04-30", "{name}'s first guess")
  asked_id = clerk.send(Server.questions.ask(project_id, 1, "Is {name} sure?"))
  lead.send(Server.questions.answer(project_id, asked_id, "{name} is sure."))
  _ = clerk.send(Server.questions.ask(project_id, 1, "Is {name} still sure?"))
  wait(24h)
  forecast(lead, project_id, "2027-05-30", "{name}'s second guess")
  declined = lead.send(Server.baselines.request(project_id, 2, "{name} has more to do."))
  clerk.send(Server.baselines.decline(project_id, declined, "{name} has no more to do."))
  agreed = lead.send(Server.baselines.request(project_id, 2, "{name} does have more to do."))
  clerk.send(Server.baselines.agree(project_id, agreed))
  forecast(lead, project_id, "2027-06-30", "{name}'s third guess")
  _ = lead.send(Server.baselines.request(project_id, 3, "{name} has still more to do."))
  closed_id = started(lead, "{name}'s old project")
  lead.send(Server.projects.deliver(closed_id, Seen.of(0)))
  clerk.send(Server.projects.reopen(closed_id, Seen.of(1)))
  clerk.send(Server.projects.cancel(closed_id, Seen.of(2)))
  clerk.send(
    Server.projects.hand_over(started(leaver, "{name}'s next project"), Seen.of(0), lead_id)
  )
  Customer {
    people: [lead],
    staff: [copy admin, copy clerk],  // They may see every user's data.
    staff_only: [
      "/_calls/people/*", "/_calls/questions/ask", "/_calls/projects/hand_over",
      "/_calls/projects/cancel", "/_calls/projects/reopen", "/_calls/baselines/agree",
      "/_calls/baselines/decline",
    ],
    refused: [(signed_out, "/_calls/account/my_name"), (clerk, only_for_admins)],
    leavers: [(leaver, admin.new_call(Server.people.set_disabled(leaver_id, true)))],
  }
}
