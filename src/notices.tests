import calls { Seen }
import server/scenarios { Checkpoint, checkpoint, last_as_reply, wait }
import ./baselines
import ./helpers/accounts { invited, invited_with_id, signed_in }
import ./helpers/steps { asking, atlas_promising, atlas_scene, forecast, more_scope, started, week }
import ./main { play }
import ./people
import ./projects
import ./questions

with scenarios

fn mail_count(name: Str, since: Checkpoint) -> Int {
  wait(30s)
  since.outgoing_calls("MAIL {name}@example.com").size
}

fn last_mail(name: Str, since: Checkpoint) -> List<Text> {
  last_as_reply(since.outgoing_calls("MAIL {name}@example.com")).body
    .lines()
    .map(line => Text(line))
}

test "a question is mailed to the lead, and its answer to whoever asked" {
  play(() => {
    (ann, eve, atlas) = atlas_scene()
    wait(1m)
    (since, address) = (checkpoint(), "https://app.example/projects/{atlas}?forecast=2")
    id = eve.send(Server.questions.ask(atlas, 2, "Which vendor?"))
    expect (mail_count("ann", since), mail_count("eve", since)) == (1, 0)
    expect last_mail("ann", since) == ["There's a question for you about Atlas.", "", address]

    ann.send(Server.questions.answer(atlas, id, "Acme."))
    expect (mail_count("ann", since), mail_count("eve", since)) == (1, 1)
    expect last_mail("eve", since) == ["Your question about Atlas has been answered.", "", address]
  })
}

test "a lead is mailed when their request for a baseline is decided" {
  play(() => {
    atlas = atlas_promising(more_scope)
    (ann, eve) = (signed_in("ann"), signed_in("eve"))
    wait(1m)
    since = checkpoint()
    entry = ann.send(asking(atlas, 2))
    expect mail_count("ann", since) == 0
    eve.send(
      each(Server.baselines.agree(atlas, entry), Server.baselines.decline(atlas, entry, "No."))
    )
    expect (mail_count("ann", since), mail_count("eve", since)) == (1, 0)
    expect last_mail("ann", since) == [
      "Your request for a new baseline for Atlas has been decided.",
      "",
      "https://app.example/projects/{atlas}?forecast=2",
    ]
  })
}

test "someone who can no longer see a project isn't mailed about it" {
  play(() => {
    (admin, ann, (eve, eve_id)) =
      (signed_in("admin"), invited("ann"), invited_with_id("eve", :executive))
    atlas = started(ann, "Atlas")
    forecast(ann, atlas, "2027-04-30")
    id = eve.send(Server.questions.ask(atlas, 1, "Why?"))
    admin.send(
      each(Server.people.set_role(eve_id, :lead), Server.people.set_disabled(eve_id, true))
    )
    since = checkpoint()
    ann.send(Server.questions.answer(atlas, id, "Flu."))
    expect mail_count("eve", since) == 0
  })
}

test "a new lead is told, even of a project whose name has a line break" {
  play(() => {
    (admin, ann, (_, bo_id)) = (signed_in("admin"), invited("ann"), invited_with_id("bo"))
    (since, atlas) = (checkpoint(), started(ann, "Atlas\r\nTwo"))
    admin.send(Server.projects.hand_over(atlas, Seen.of(0), bo_id))
    expect (mail_count("ann", since), mail_count("bo", since)) == (0, 1)
    expect last_mail("bo", since)[0] == "You're now the lead of Atlas Two."
  })
}

test "a lead is reminded a week after their last forecast, and weekly until the project closes" {
  play(() => {
    ann = invited("ann")
    (since, atlas) = (checkpoint(), started(ann, "Atlas"))
    wait(72h)
    forecast(ann, atlas, "2027-04-30")
    wait(week - 24h)
    expect mail_count("ann", since) == 0
    wait(24h)
    expect mail_count("ann", since) == 1
    expect last_mail("ann", since)[2] == "https://app.example/projects/{atlas}?forecasting=true"
    wait(week)
    expect mail_count("ann", since) == 2

    ann.send(Server.projects.deliver(atlas, Seen.of(0)))
    wait(week * 2)
    expect mail_count("ann", since) == 2
    signed_in("admin").send(Server.projects.reopen(atlas, Seen.of(1)))
    wait(week)
    expect mail_count("ann", since) == 3
  })
}
