// What becomes of data that was saved before names had to differ. older_data/ has the journal that
// that release wrote in a scene, up to April 5, 2027:
// - Ann's Atlas, which she delivered that day.
// - Her Beacon, which has twelve forecasts from that day.
// - A waiting invitation for twin@example.com, who is also called "ann".
import server/scenarios { kill, main_host, start, wait, write_file }
import ./account { signed_in }
import ./main { play }
import ./passed_dates { wait_until }
import ./people

with scenarios

const journal = embed "older_data/"

fn play_on_older_data(scene: fn()) {
  play(() => {
    kill()
    main_host().edit_disk(disk => disk.files.retain((name, _) => not name.starts_with("data/")))
    for (name, bytes) in journal { write_file("data/{name}", bytes) }
    wait_until("2027-04-05")
    wait(1h)  // so that the clock is past all that the journal has
    start([])
    scene()
  })
}

test "names that are already shared stay, but no invitation is sent under one" {
  play_on_older_data(() => {
    admin = signed_in("admin")
    admin.send(Server.people.invite("Bo", "bo@example.com", :lead))
    expect admin.send(Server.people.invite("ann", "twin@example.com", :lead)) fails e
      and e.message.contains("already has that name")
    expect admin.send(Server.people.list()).map(it => it.name) == ["Ada", "ann", "ann", "Bo"]
  })
}
