// Scenes run the real main on a simulated network, disk and clock.
import test_tabs { css, open_tab, role }
import server/scenarios { checkpoint, wait }
import ./helpers { Department, mailed_code, sign_in_by_form }  // Department is for stet eval.

// Starts the server and runs a scene.
pub fn play(scene: fn()) { play_on(main, scene) }

// Put any settings that the server needs here, as in "LIMIT=5".
pub fn play_on(server: concurrent fn() -> u8, scene: fn()) {
  settings: [Str] = [
    "ADMIN_EMAIL=admin@example.com",
    "ADMIN_PASSWORD=a-password",
    "SMTP={scenarios.mail_relay_address("smtp")}",
    "MAIL_FROM=app@example.com",
    "SITE_URL=https://app.example",
  ]

  scenarios.run(server, settings: settings, scene)
}

test "README.md's example leads from an empty server to an acknowledged briefing"
    with scenarios, test_tabs {
  play(() => {
    (office, since) = (open_tab("/"), checkpoint())
    sign_in_by_form(office, "admin", "a-password")
    office.click("Stations")
    office.click("Add station")
    office.type("Name", "Harbor")
    office.click("Add")
    office.click("Add a vehicle to Harbor")
    office.type("Call sign", "Engine 1")
    office.click("Add")

    office.click("Engine 1")
    office.click("Report a problem with Engine 1")
    office.type("What's wrong?", "Pump slow")
    office.click("Post")

    office.click("People")
    office.click("Invite someone")
    office.type("Their name", "Ann")
    office.type("Their email", "ann@example.com")
    office.click("Invite")

    office.click("Roster")
    office.click("Add a crew to Harbor")
    office.type(css("#crew"), "Ann")
    office.click(role(:option, "Ann"))
    office.click("Add")
    office.click("Roll call")
    expect office.texts(css("td a, .progress")) == ["Ann", "Not acknowledged"]

    phone = open_tab("/reset#{mailed_code("ann", since)}", browser: "phone")
    phone.type("Password", "anns-own-password")
    phone.click("Set password")
    phone.click("Sign in with it")
    sign_in_by_form(phone, "ann", "anns-own-password")
    expect phone.texts(css("#new h3")) == ["Pump slow"]
    phone.click("Acknowledge briefing")
    wait(5s)
    expect office.texts(css("td a, .progress")) == ["Ann", "Acknowledged"]
  })
}
