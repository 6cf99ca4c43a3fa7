import tasks
import test_tabs { BrowserTab, css }
import server/scenarios { anonymous, checkpoint, kill, move_clock, start, stored_rows, wait }
import ./account
import ./helpers { address_of, invite_writer, invited, joined, mailed_code, signed_in, writer }
import ./main { play }
import ./old_store { play_on_old_store }
import ./reset

test "an admin invites someone as a writer, demotes them, and disables them"
    with scenarios, test_tabs {
  play(() => {
    (office, since) = (signed_in("admin").open_tab("/"), checkpoint())
    office.click("People")
    office.type("Their name", "ann")
    office.type("Their email", "ann@example.com")
    office.type("Their role", "writer")
    office.click("Invite")
    anonymous().send(Server.reset.set_password(mailed_code("ann", since), "a-password"))

    ann = signed_in("ann")
    expect ann.send(Server.account.me())?.is_writer == true
    office.click("Manage ann@example.com")
    office.click("Make reader")
    expect ann.send(Server.account.me())?.is_writer == false
    office.click("Manage ann@example.com")
    office.click("Disable")
    expect office.texts(css("td .badge")) == ["admin", "reader", "disabled"]
    expect ann.send(Server.account.my_name()) fails e and e.kind is :signed_out
  })
}

test "a writer can't list, invite, promote or shut out anyone" with scenarios {
  play(() => {
    (wes, _) = (writer("wes"), invited("bo"))
    inviting = Server.people.invite("cy", "cy@example.com", :reader)
    expect wes.send(inviting) fails e and e.message == "Only an admin can manage people."
    expect wes.send(Server.people.list()) fails e and e.kind is :forbidden
    expect wes.send(Server.people.set_role(address_of("bo"), :writer)) fails e
      and e.kind is :forbidden
    for person in signed_in("admin").send(Server.people.list()) {
      expect wes.send(Server.people.set_disabled(person.email, true)) fails e
        and e.kind is :forbidden
    }
  })
}

test "an admin can disable another, even the first, but not themselves" with scenarios {
  play(() => {
    (ann, first) = (invited("ann", :admin), signed_in("admin"))
    ann.send(Server.people.set_disabled("admin@example.com", true))
    expect first.send(Server.people.list()) fails e and e.kind is :signed_out
    expect ann.send(Server.people.set_disabled(address_of("ann"), true)) fails e
      and e.kind is :forbidden
  })
}

// What the admin is sent on a new server, once these two have joined this far apart.
fn list_after_joining(first: Str, gap: Duration, second: Str) -> Text {
  var body = ""
  play(() => {
    _ = joined(first)
    move_clock(gap)
    _ = joined(second)
    body = signed_in("admin").post_call(Server.people.list()).body
  })

  body
}

test "the list of people doesn't say when anyone joined, or who was first" with scenarios {
  sent = list_after_joining("ann", 24h, "bo")
  expect sent.contains("ann@example.com") and sent == list_after_joining("bo", 168h, "ann")
}

test "an admin manages people after a restart, and those whom an earlier build saved"
    with scenarios, test_tabs {
  play_on_old_store(() => {
    _ = joined("ann")
    kill()
    start([])
    admin = signed_in("admin")
    office = admin.open_tab("/people")
    for name in ["ann", "reader1"] {
      choose(office, name, "Make writer")
      expect signed_in(name).send(Server.account.me())?.is_writer == true
      choose(office, name, "Disable")
      expect anonymous().send(Server.account.sign_in(address_of(name), "a-password")) fails _
      choose(office, name, "Enable")
      expect signed_in(name).send(Server.account.my_name()) == name
    }

    _ = invite_writer(admin, "cy")
    choose(office, "cy", "Withdraw the invitation")
    expect not admin.send(Server.people.list()).any(it => it.name == "cy")

    expect office.is_disabled("Manage admin@example.com")
    for own in ["admin@example.com", "ADMIN@example.com"] {
      expect admin.send(Server.people.set_role(own, :reader)) fails e and e.kind is :forbidden
      expect admin.send(Server.people.set_disabled(own, true)) fails e and e.kind is :forbidden
    }
  })
}

fn choose(office: BrowserTab, name: Str, item: Str) {
  wait(5s)
  office.click("Manage {name}@example.com")
  office.click(item)
}

// ## Withdrawing an invitation

fn has_saved_name(name: Str) -> Bool {
  stored_rows().any(row => row.table == "names" and row.value.contains(name))
}

test "withdrawing an invitation ends its link and its role, and frees the address"
    with scenarios, test_tabs {
  play(() => {
    admin = signed_in("admin")
    code = invite_writer(admin, "ann")
    expect has_saved_name("ann")
    office = admin.open_tab("/people")
    expect office.texts(css("td .badge")) == ["admin", "writer", "invited"]
    office.click("Manage ann@example.com")
    office.click("Withdraw the invitation")
    expect office.texts(css("td .badge")) == ["admin"] and not has_saved_name("ann")

    expect anonymous().send(Server.reset.set_password(code, "a-password")) fails e
      and e.code == "bad-link"
    expect joined("ann").send(Server.account.me())?.is_writer == false
  })
}

test "a withdrawn link stays dead when its address is invited again" with scenarios {
  play(() => {
    admin = signed_in("admin")
    old_code = invite_writer(admin, "ann")
    admin.send(Server.people.withdraw(address_of("ann")))
    expect admin.send(Server.people.withdraw(address_of("ann"))) fails e and e.kind is :not_found

    new_code = invite_writer(admin, "ann")
    expect anonymous().send(Server.reset.set_password(old_code, "a-password")) fails e
      and e.code == "bad-link"
    anonymous().send(Server.reset.set_password(new_code, "a-password"))
    expect signed_in("ann").send(Server.account.me())?.is_writer == true
  })
}

test "only an admin withdraws an invitation, and only until it's accepted" with scenarios {
  play(() => {
    (admin, wes, bo) = (signed_in("admin"), writer("wes"), joined("bo"))
    code = invite_writer(admin, "ann")
    for other in [wes, bo] {
      expect other.send(Server.people.withdraw(address_of("ann"))) fails e and e.kind is :forbidden
    }

    expect anonymous().send(Server.people.withdraw(address_of("ann"))) fails e
      and e.kind is :signed_out
    anonymous().send(Server.reset.set_password(code, "a-password"))
    for name in ["ann", "bo"] {
      expect admin.send(Server.people.withdraw(address_of(name))) fails e and e.code == "in_use"
      expect signed_in(name).send(Server.account.my_name()) == name
    }
  })
}

test "if an invitation is accepted as it's withdrawn, just one of those succeeds" with scenarios {
  play(() => {
    admin = signed_in("admin")
    code = invite_writer(admin, "ann")
    replies = simulate(only: [], () => tasks.map_index(2, i => match i {
      0 => anonymous().post_call(Server.reset.set_password(code, "a-password"))
      else => admin.post_call(Server.people.withdraw(address_of("ann")))
    }))

    (is_accepted, is_withdrawn) = (replies[0].status() == 200, replies[1].status() == 200)
    expect is_accepted != is_withdrawn and has_saved_name("ann") == is_accepted
    signing_in = anonymous().post_call(Server.account.sign_in("ann@example.com", "a-password"))
    expect (signing_in.status() == 200) == is_accepted
  })
}
