// No invitation gives someone a name that's taken, since the log shows people by their names.
import server/scenarios { TestClient, checkpoint, wait }
import ./main { play }
import ./people { invited }

with scenarios

const taken = "Another account already has that name. Add something to tell them apart."

fn invite(staff: TestClient, name: Str, mailbox: Str) {
  staff.send(Server.people.invite(name, "{mailbox}@example.com", :lead))
}

fn names(staff: TestClient) -> List<Text> { staff.send(Server.people.list()).map(it => it.name) }

test "an executive can't invite their own second address under a lead's name" {
  play(() => {
    (_, (eve, _)) = (invited("ann", shown_as: "Ann"), invited("eve", :executive))
    since = checkpoint()
    expect invite(eve, " ANN ", "eve2") fails e and e.message == taken
    wait(1m)
    expect names(eve) == ["Ada", "Ann", "eve"] and since.outgoing_calls("MAIL").is_empty()
  })
}
