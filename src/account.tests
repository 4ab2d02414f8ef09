import calls { Edit }
import test_tabs { css, open_tab }
import server/scenarios { anonymous, checkpoint, wait }
import ./helpers { Department, invited, sign_in_by_form, signed_in }
import ./main { play }
import ./people
import ./problems

test "signing in takes the right password, which its owner can change" with scenarios, test_tabs {
  play(() => {
    (_, tab) = (invited("ann"), open_tab("/"))
    sign_in_by_form(tab, "ann", "a-wrong-one")
    expect tab.is_visible("Those details don't match an account.")
    sign_in_by_form(tab, "ann", "a-password")
    tab.visit("/account")
    tab.type("Current password", "a-password")
    tab.type("New password", "another-password")
    tab.click("Change password")
    expect tab.is_visible("Your password has been changed.")
  })
}

test "a visitor is offered no way to create an account, and a call to join is refused"
    with scenarios, test_tabs {
  play(() => {
    tab = open_tab("/")
    expect tab.texts(css(".sign-in :is(button, a, small)"))
      == ["Sign in", "Forgot your password?", "New here? Ask an officer to invite you."]
    expect tab.count(css("form")) == 1 and tab.count(css("input")) == 2

    // The call is written out, since `Server.account.join` would follow a renamed parameter.
    since = checkpoint()
    for code in ["null", `""`, `"123456"`] {
      body = `{"name":"bo","email":"bo@example.com","password":"a-password","code":` + code + "}"
      reply = anonymous().post("/_calls/account/join", body)
      expect reply.status() == 403 and reply.text_at("message") == "You need an invitation to join."
    }

    wait(1m)
    expect since.outgoing_calls("MAIL bo@example.com").is_empty()
    expect anonymous().send(Server.account.sign_in("bo@example.com", "a-password")) fails _
  })
}

test "your account shows your name, and says who can change it" with scenarios, test_tabs {
  play(() => {
    for (person, name, who) in [
      (invited("ann").0, "ann", "Only an officer or an admin can change your name."),
      (invited("olga", :officer).0, "olga", "Only an admin can change your name."),
      (
        signed_in("admin"),
        "Admin",
        "You or another admin can change your name on the People screen.",
      ),
    ] {
      tab = person.open_tab("/account")
      expect tab.texts(css("#your-name hgroup > *")) == [name, who]
      expect tab.count(css("input:not([type=password])")) == 0
    }
  })
}

test "a firefighter can't write as a colleague, or under a made-up name" with scenarios {
  play(() => {
    town = Department()
    town.olga.send(Server.people.invite("Bo Diaz", "diaz@example.com", :firefighter))
    _ = town.ann.send(Server.problems.report(:vehicle(town.engine), problems.Report {
      title: "Pump out",
      details: "",
      urgency: :minor,
    }))

    // The first has a Cyrillic o.
    borrowed: UserName = each("B\u{43e} Diaz", "The mechanic")
    expect town.ann.send(Server.people.rename(town.ann_id, Edit.of("ann", borrowed))) fails e
      and e.kind is :forbidden
    log = town.bo.send(Server.problems.logbook(:vehicle(town.engine), none))
    expect log.open[0].entries[0].author == "ann"
  })
}
