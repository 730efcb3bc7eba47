// An open invitation ends when the admin who sent it is demoted or disabled.
import calls
import random
import tasks
import test_tabs { css }
import server/members
import server/password_reset
import server/rules
import server/saved_state
import server/scenarios { TestClient, anonymous, checkpoint, kill, start, wait }
import ./account
import ./account_helpers { account_id, invited, mailed_code, signed_in }
import ./main { play, serve, server_settings }
import ./people
import ./reset
import ./roles { Role }
import ./state { database }

with scenarios

// Returns the code in the link that's mailed.
fn invite(sender: TestClient, name: Str, role: Role) -> Text {
  since = checkpoint()
  sender.send(Server.people.invite(name, "{name}@example.com", role))
  mailed_code(name, since)
}

fn is_accepted(code: Str) -> Bool {
  reply = anonymous().post_call(Server.reset.set_password(code, "a-password"))
  expect reply.status() == 200 or reply.contains("This link has been used or has expired.")
  reply.status() == 200
}

fn still_invited(staff: TestClient) -> List<Text> {
  staff.send(Server.people.list()).filter(it => it.is_invited).map(it => it.name).sorted()
}

test "a demoted admin's invitations end, and don't come back with the role" with test_tabs {
  play(() => {
    (ann, (bo, bo_id)) = (signed_in("admin"), invited("bo", :admin))
    ended = [invite(bo, "p", :admin), invite(bo, "m", :manager)]
    from_ann = invite(ann, "c", :manager)
    kill()
    start([])

    office = ann.open_tab("/people")
    office.click("Change bo@example.com")
    office.click("Change to sourcing manager")
    expect office.texts(css(".two-lines b")).sorted() == ["Admin", "bo", "c"]
    wait(1h)
    since = checkpoint()
    for name in ["p", "m"] {
      anonymous().send(Server.reset.send_link("{name}@example.com"))
    }

    wait(1m)
    expect since.outgoing_calls("MAIL").is_empty()
    expect not ended.any(code => is_accepted(code)) and is_accepted(from_ann)

    ann.send(Server.people.set_role(bo_id, :admin))
    expect not ended.any(code => is_accepted(code))
    expect is_accepted(invite(ann, "m", :manager))
  })
}

test "so do a disabled admin's, but not one that was accepted or that another has sent again" {
  play(() => {
    (ann, (bo, bo_id)) = (signed_in("admin"), invited("bo", :admin))
    expect is_accepted(invite(bo, "d", :manager))
    _ = invite(bo, "e", :manager)
    (sent_again, ended) = (invite(ann, "e", :manager), invite(bo, "p", :admin))
    ann.send(Server.people.set_disabled(bo_id, true))
    me = signed_in("d").send(Server.account.me())
    expect me.is_staff and not me.is_admin
    expect is_accepted(sent_again) and not is_accepted(ended)
  })
}

test "changing an invited person's role doesn't make the invitation yours" {
  play(() => {
    (ann, (bo, bo_id)) = (signed_in("admin"), invited("bo", :admin))
    code = invite(ann, "x", :manager)
    bo.send(Server.people.set_role(account_id(bo, "x"), :admin))
    ann.send(Server.people.set_disabled(bo_id, true))
    expect is_accepted(code) and signed_in("x").send(Server.account.me()).is_admin
  })
}

test "an invitation that's sent as its admin is removed is either refused or ended" {
  play(() => {
    (ann, (bo, bo_id)) = (signed_in("admin"), invited("bo", :admin))
    removing =
      each(Server.people.set_role(bo_id, :manager), Server.people.set_disabled(bo_id, true))
    simulate(only: [], () => {
      replies = tasks.map_index(4, i => if i == 2 {
        ann.post_call(removing)
      } else {
        bo.post_call(Server.people.invite("p{i}", "p{i}@example.com", :admin))
      })

      expect replies[2].status() == 200 and replies.all(it => it.status() is 200 | 401 | 403)
      expect still_invited(ann).is_empty()
    })
  })
}

// Invites two admins as an earlier release did, with no record of who sent them.
fn save_old_invitations() {
  with saved_state.Store = database.open(state.store_options) {
    database.change(rules.no_caller(), (_, tx) => {
      for address in ["old@example.com", "resent@example.com"] {
        member = password_reset.invite(edit tx, address, members.allowed_by_app(), database)
        members.set_role(edit tx, member.id, Role.admin.rank, members.allowed_by_app(), database)
      }
    })

    database.close()
  }
}

fn main_on_old_data() -> u8 {
  save_old_invitations() catch e { panic("the old data wasn't saved: {e}") }
  serve()
}

test "an invitation with no recorded sender ends when any admin is next demoted or disabled" {
  scenarios.run(main_on_old_data, settings: server_settings(), () => {
    (ann, (_, bo_id), (_, mia_id)) =
      (signed_in("admin"), invited("bo", :admin), invited("mia", :manager))
    sent_again = invite(ann, "resent", :admin)
    old_id = ann.send(Server.people.list())[0].id

    // None of these removes an admin.
    ann.send(Server.people.set_role(mia_id, :supplier))
    ann.send(Server.people.set_disabled(mia_id, true))
    ann.send(Server.people.set_role(bo_id, :admin))
    ann.send(Server.people.set_disabled(bo_id, false))
    ann.send(Server.people.set_role(old_id, :manager))
    expect still_invited(ann).size == 2

    ann.send(each(Server.people.set_role(bo_id, :manager), Server.people.set_disabled(bo_id, true)))
    expect still_invited(ann) == ["resent"] and is_accepted(sent_again)
  })
}

// ## Any run of changes to the accounts

type Who = ann | bo | cy | di

// The first of two is the one who acts. With none, it's the first admin, whom no step changes.
type AccountStep =
  | invite(Who?, Who, Role)
  | accept(Who)
  | withdraw(Who?, Who)
  | set_role(Who?, Who, Role)
  | set_disabled(Who?, Who, Bool)

// An invitation that's open. Its link ends if the one who was invited is disabled.
data Open { sender: Text, code: Text? }

// What the accounts should be. `codes` has those of all the links that are mailed and not used.
data Expected { open: Map<Text, Open> = Map(), accepted: Set<Text> = Set(), codes: List<Text> = [] }

fn active_admins(everyone: [people.Person]) -> List<Text> {
  everyone
    .filter(it => it.role is :admin and not it.is_disabled and not it.is_invited)
    .map(it => it.name)
}

// Makes a call as `actor`, and returns whether it was allowed.
fn tries(actor: Who?, everyone: [people.Person], call: calls.ExportCall<()>) -> Bool {
  if actor is some(who)
      and not everyone.any(it => it.name == who.name and not it.is_invited and not it.is_disabled) {
    return false
  }

  status = signed_in(actor?.name else "admin").post_call(call).status()
  expect status is 200 | 403 | 409
  status == 200
}

fn Expected.take_step(edit self, step: AccountStep, everyone: [people.Person]) {
  ids = Map.of(everyone, it => (it.name, it.id))
  match step {
    :invite(actor, who, role) => {
      (since, call) = (checkpoint(), Server.people.invite(who.name, "{who.name}@example.com", role))
      if not tries(actor, everyone, call) { return }
      code = mailed_code(who.name, since)
      @open[who.name] = Open { sender: actor?.name else "Admin", code }
      @codes.push(code)
    }
    :accept(who) => {
      code = copy (@open.get(who.name)?.code else return)
      expect is_accepted(code)
      (_, _) = (@open.swap_remove(who.name), @accepted.add(who.name))
      @codes.retain(it => it != code)
    }
    :withdraw(actor, who) => {
      call = Server.people.withdraw(ids.get(who.name) else return)
      if tries(actor, everyone, call) { _ = @open.swap_remove(who.name) }
    }
    :set_role(actor, who, role) =>
      _ = tries(actor, everyone, Server.people.set_role(ids.get(who.name) else return, role))
    :set_disabled(actor, who, is_disabled) => {
      call = Server.people.set_disabled(ids.get(who.name) else return, is_disabled)
      if tries(actor, everyone, call) and is_disabled and edit @open.get(who.name) is some(open) {
        open.code = none
      }
    }
  }
}

// A generated list would seldom have a colleague invite someone, and then be removed.
fn any_step(edit rng: random.Rng) -> AccountStep {
  (actor, role) = (Who.all.get(rng.below(3)), Role.all[rng.below(3)])
  (colleague, guest) = (Who.all[rng.below(3)], Who.all[2 + rng.below(2)])
  match rng.below(20) {
    0..=6 => :invite(actor, guest, role)
    7 => :invite(none, guest, role)
    8 => :accept(guest)
    9 => :withdraw(actor, guest)
    10 => :set_role(actor, guest, role)
    11 => :set_disabled(actor, guest, rng.below(2) == 0)
    12..=13 => :set_role(Who.all.get(rng.below(8)), colleague, role)
    14..=15 => :set_role(none, colleague, :admin)
    16..=17 => :set_disabled(Who.all.get(rng.below(8)), colleague, true)
    else => :set_disabled(none, colleague, false)
  }
}

test "an invitation lasts until it's used or withdrawn, or its last sender stops being an admin" (
  seed: u32,
) {
  set_time_limit(5m)
  play(() => {
    (_, _, first) = (invited("ann", :admin), invited("bo", :admin), signed_in("admin"))
    var expected = Expected { accepted: Set.of([Text("Admin"), "ann", "bo"]) }
    var rng = random.new(seed)
    var everyone = first.send(Server.people.list())
    for _ in 0..25 {
      were_admins = active_admins(everyone)
      expected.take_step(any_step(edit rng), everyone)
      everyone = first.send(Server.people.list())
      removed = were_admins.filter(it => not active_admins(everyone).has(it))
      expected.open.retain((_, it) => not removed.has(it.sender))
      expect still_invited(first) == expected.open.keys().sorted()
      expect everyone.filter(it => not it.is_invited).map(it => it.name).sorted()
        == expected.accepted.keys().sorted()
    }

    for code in expected.codes {
      expect is_accepted(code) == expected.open.any((_, it) => it.code == code)
    }
  })
}
