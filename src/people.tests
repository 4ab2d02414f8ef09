import tasks
import test_tabs { css }
import server/scenarios { anonymous, checkpoint, wait }
import ./account
import ./helpers { Department, glance, id_of, invited, mailed_code, posting, refusal, signed_in }
import ./main { play }
import ./old_data { invited_namesake, play_with_old_data }
import ./people
import ./reset
import ./roles { Role }

test "an admin invites someone as an officer, demotes them, and disables them"
    with scenarios, test_tabs {
  play(() => {
    (office, since) = (signed_in("admin").open_tab("/account"), checkpoint())
    office.click("People")
    office.click("Invite someone")
    office.type("Their name", "ann")
    office.type("Their email", "ann@example.com")
    office.type("Their role", "officer")
    office.click("Invite")
    anonymous().send(Server.reset.set_password(mailed_code("ann", since), "a-password"))

    ann = signed_in("ann")
    expect ann.send(Server.people.list()).size == 2
    office.click("Options for ann@example.com")
    office.click("Make firefighter")
    expect ann.send(Server.people.list()) fails e and e.kind is :forbidden
    office.click("Options for ann@example.com")
    office.click("Disable")
    expect office.texts(css("tbody tr:last-child td"))[1..4]
      == ["ann@example.com", "Firefighter", "Disabled"]
    expect ann.send(Server.people.list()) fails e and e.kind is :signed_out
  })
}

test "officers can't give a role, or change their equals or an admin" with scenarios {
  play(() => {
    ((ann, _), _) = (invited("ann", :officer), invited("bo", :officer))
    inviting = Server.people.invite("cy", "cy@example.com", :officer)
    expect ann.send(inviting) fails e and e.kind is :forbidden
    for person in ann.send(Server.people.list()) {
      expect ann.send(Server.people.set_disabled(person.id, true)) fails e and e.kind is :forbidden
    }
  })
}

test "an admin can disable another, even the first, but not themselves" with scenarios {
  play(() => {
    ((ann, ann_id), first) = (invited("ann", :admin), signed_in("admin"))
    ann.send(Server.people.set_disabled(id_of(ann, "admin"), true))
    expect first.send(Server.people.list()) fails e and e.kind is :signed_out
    expect ann.send(Server.people.set_disabled(ann_id, true)) fails e and e.kind is :forbidden
  })
}

test "an officer is asked before an invitation is withdrawn, along with its shifts"
    with scenarios, test_tabs {
  play(() => {
    town = Department()
    town.olga.send(Server.people.invite("Cy", "cy@example.com", :firefighter))
    _ = town.assign(id_of(town.olga, "cy"), posting(town.harbor, none, 0h, 8h))
    tab = town.olga.open_tab("/people")
    for (answer, is_kept) in [("Cancel", true), ("Withdraw", false)] {
      tab.click("Options for cy@example.com")
      tab.click("Withdraw invitation")
      expect tab.is_visible("Withdraw Cy's invitation?")
      expect tab.is_visible("Their shifts are removed too.")
      tab.click(answer)
      expect tab.is_visible("cy@example.com") == is_kept
      expect glance(town.olga, "/roster", ".person") == if is_kept { ["Cy"] } else { [] }
    }
  })
}

// ## Names

// Returns the call that the People screen would make.
fn renaming(id: Str, name: UserName) -> calls.ExportCall<UserName> {
  person = signed_in("admin").send(Server.people.list()).filter(it => it.id == id)[0]
  Server.people.rename(id, Edit.of(person.name, name))
}

test "an officer renames a firefighter, whose old entries then show that"
    with scenarios, test_tabs {
  play(() => {
    town = Department()
    _ = town.olga.send(renaming(town.ann_id, "Ann Lee"))
    _ = town.report(town.engine, "Pump out")
    (office, log) = (town.olga.open_tab("/people"), town.ann.open_tab("/vehicles/{town.engine}"))
    expect office.count(css("tbody button")) == 2
    office.click("Options for bo@example.com")
    office.click("Rename")
    office.type("Name", "ann  lee")
    office.click("Save")
    expect office.has_text(css("dialog"), "A colleague has that name.")
    office.type("Name", "Bo Diaz")
    office.click("Save")
    wait(5s)
    expect office.count(css("dialog form")) == 0
    expect log.texts(css(".history small")) == ["Reported by Bo Diaz · now"]
  })
}

test "the first admin can give themselves a real name" with scenarios, test_tabs {
  play(() => {
    admin = signed_in("admin")
    tab = admin.open_tab("/people")
    tab.click("Options for admin@example.com")
    expect tab.texts(css("tbody [role=menuitem]")) == ["Rename"]
    tab.click("Rename")
    tab.type("Name", "Chief Ortiz")
    tab.click("Save")
    expect admin.send(Server.account.my_name()) == "Chief Ortiz"
  })
}

test "an officer can rename a firefighter, an admin anyone, and nobody else can" with scenarios {
  play(() => {
    caller = each(Role.firefighter, Role.officer, Role.admin)
    (client, own_id) = invited("caller", caller)
    others = Role.all.map(role => {
      (role, invited(UserName.of(role.name + "2") else panic("that's short"), role).1)
    })

    for i, (role, id) in others + [(caller, own_id)] {
      is_allowed = caller is :admin or (caller is :officer and role is :firefighter)
      name: UserName = "Renamed {i}"
      if is_allowed {
        _ = client.send(renaming(id, name))
      } else {
        expect client.send(renaming(id, name)) fails e and e.kind is :forbidden
      }

      person = signed_in("admin").send(Server.people.list()).filter(it => it.id == id)[0]
      expect (person.name == name) == is_allowed
      if caller is not :firefighter {
        expect client.send(Server.people.list()).any(it => it.id == id and it.may_rename)
          == is_allowed
      }
    }
  })
}

test "inviting someone again doesn't let an officer rename those whom they otherwise can't"
    with scenarios {
  play(() => {
    (town, admin) = (Department(), signed_in("admin"))
    admin.send(Server.people.invite("dee", "dee@example.com", each(Role.officer, Role.admin)))
    for email in ["dee@example.com", "olga@example.com", "admin@example.com"] {
      expect town.olga.send(Server.people.invite("Nobody", email, :firefighter)) fails _
    }

    expect not admin.send(Server.people.list()).any(person => person.name == "Nobody")
  })
}

test "nobody is given a colleague's name spaced out, or written from right to left" with scenarios {
  play(() => {
    town = Department()
    _ = town.olga.send(renaming(town.bo_id, "Bo Diaz"))

    // A browser draws the last as "Bo Diaz".
    attempts: List<(UserName, Text)> = [
      (" bo diaz", "A colleague has that name"),
      ("Bo  Diaz", "A colleague has that name"),
      ("\u{202e}zaiD oB\u{202c}", "That name has a character that can't be seen"),
    ]
    for (name, reason) in attempts {
      expect refusal(town.olga, renaming(town.ann_id, name)).starts_with(reason)
      expect refusal(town.olga, Server.people.invite(name, "new@example.com", :firefighter))
        .starts_with(reason)
    }
  })
}

test "of those who are given one name at once, just one gets it" with scenarios {
  play(() => {
    town = Department()
    renamings = [renaming(town.ann_id, "Dee"), renaming(town.bo_id, "Dee")]
    inviting = Server.people.invite("Dee", "dee@example.com", :firefighter)
    simulate(only: [], () => {
      _ = tasks.map_index(3, i => {
        if i < 2 { town.olga.post_call(renamings[i]) } else { town.olga.post_call(inviting) }
      })
    })

    expect town.olga.send(Server.people.list()).count(person => person.name == "Dee") == 1
  })
}

test "inviting someone again under the name that they have sends a new link" with scenarios {
  play(() => {
    (olga, _) = invited("olga", :officer)
    codes = ["dee@example.com", "Dee@example.com"].map(email => {
      since = checkpoint()
      olga.send(Server.people.invite("Dee", email, :firefighter))
      mailed_code("dee", since)
    })

    expect codes[0] != codes[1]
    anonymous().send(Server.reset.set_password(codes[1], "a-password"))
  })
}

test "people who already share a name keep it, and can be invited again" with scenarios {
  play_with_old_data(() => {
    town = Department()
    twin_id = invited_namesake(town.olga, "twin", "bo")
    since = checkpoint()
    town.olga.send(Server.people.invite("bo", "twin@example.com", :firefighter))
    anonymous().send(Server.reset.set_password(mailed_code("twin", since), "a-password"))
    _ = town.olga.send(renaming(twin_id, "bo"))
    expect town.olga.send(Server.people.list()).count(person => person.name == "bo") == 2
    _ = town.olga.send(renaming(twin_id, "Bo K"))
  })
}

test "nobody is invited under a colleague's name, even a disabled one's" with scenarios {
  play(() => {
    (olga, _) = invited("olga", :officer)
    olga.send(Server.people.invite("Bo Diaz", "bo@example.com", :firefighter))
    if each(false, true) {
      olga.send(Server.people.set_disabled(id_of(olga, "bo"), true))
    }

    since = checkpoint()
    expect refusal(olga, Server.people.invite("BoDiaz", "new@example.com", :firefighter))
      .starts_with("A colleague has that name")
    wait(1m)
    expect since.outgoing_calls("MAIL new@example.com").is_empty()
    expect olga.send(Server.people.list()).map(person => person.name).sorted()
      == ["Admin", "Bo Diaz", "olga"]
  })
}
