// An open invitation ends when the admin who sent it is demoted or disabled.
import test_tabs { css }
import server/scenarios { TestClient, anonymous, checkpoint, kill, start, wait }
import ./account { mailed_code, signed_in }
import ./main { play }
import ./people { invited }
import ./reset
import ./roles { Role }

with scenarios

// Returns the code in the link that's mailed.
fn invite(sender: TestClient, name: Str, role: Role) -> Text {
  since = checkpoint()
  sender.send(Server.people.invite(name, "{name}@example.com", role))
  mailed_code(name, since)
}

fn is_accepted(code: Str) -> Bool {
  status = anonymous().post_call(Server.reset.set_password(code, "a-password")).status()
  expect status is 200 | 403
  status == 200
}

fn still_invited(staff: TestClient) -> List<Text> {
  staff.send(Server.people.list()).filter(it => it.is_invited).map(it => it.name).sorted()
}

test "a demoted admin's invitations end, and don't come back with the role" with test_tabs {
  play(() => {
    (ann, (bo, bo_id)) = (signed_in("admin"), invited("bo", :admin))
    ended = [invite(bo, "p", :admin), invite(bo, "m", :manager)]
    from_ann = invite(ann, "c", :manager)
    kill()
    start([])

    office = ann.open_tab("/people")
    office.click("Change bo@example.com")
    office.click("Change to sourcing manager")
    expect office.texts(css(".two-lines b")).sorted() == ["Admin", "bo", "c"]
    wait(1h)
    since = checkpoint()
    for name in ["p", "m"] {
      anonymous().send(Server.reset.send_link("{name}@example.com"))
    }

    wait(1m)
    expect since.outgoing_calls("MAIL").is_empty()
    expect not ended.any(code => is_accepted(code)) and is_accepted(from_ann)

    ann.send(Server.people.set_role(bo_id, :admin))
    expect not ended.any(code => is_accepted(code))
    expect is_accepted(invite(ann, "m", :manager))
  })
}

test "so do a disabled admin's, but not one that was accepted or that another has sent again" {
  play(() => {
    (ann, (bo, bo_id)) = (signed_in("admin"), invited("bo", :admin))
    expect is_accepted(invite(bo, "d", :manager))
    _ = invite(bo, "e", :manager)
    (sent_again, ended) = (invite(ann, "e", :manager), invite(bo, "p", :admin))
    ann.send(Server.people.set_disabled(bo_id, true))
    me = signed_in("d").send(Server.account.me())
    expect me.is_staff and not me.is_admin
    expect is_accepted(sent_again) and not is_accepted(ended)
  })
}
