// Scenes run the real main on a simulated network, disk and clock.
import server/members
import server/scenarios
import ./helpers { Department }  // so that stet eval has it
import ./roles { Role }
import ./state { UserName }

// Starts the server and runs a scene.
pub fn play(scene: fn()) { play_on(main, scene) }

// Earlier releases saved names that no export now accepts. So in this scene, a start can have a new
// admin at OLD_ADMIN give OLD_ID the name OLD_NAME, with no checks.
pub fn play_with_old_data(scene: fn()) { play_on(save_old_name_and_serve, scene) }

// Put any settings that the server needs here, as in "LIMIT=5".
fn play_on(server: concurrent fn() -> u8, scene: fn()) {
  settings: [Str] = [
    "ADMIN_EMAIL=admin@example.com",
    "ADMIN_PASSWORD=a-password",
    "SMTP={scenarios.mail_relay_address("smtp")}",
    "MAIL_FROM=app@example.com",
    "SITE_URL=https://app.example",
  ]

  scenarios.run(server, settings: settings, scene)
}

fn save_old_name_and_serve() -> u8 {
  if Env.get("OLD_ID") is some(id) and Env.get("OLD_NAME") is some(name) {
    save_old_name("{id}", UserName.of("{name}") else panic("tests give a valid name")) catch e {
      panic("the old data wasn't saved: {e}")
    }
  }

  main()
}

fn save_old_name(id: Str, name: UserName) {
  with saved_state.Store = database.open(state.store_options) {
    rank = Role.admin.rank()
    members.add_admin_from_env_with(
      "OLD_ADMIN",
      "ADMIN_PASSWORD",
      database,
      rank,
      (draft, admin) => {
        draft.state.names.insert(admin.id, "Former admin")
        draft.state.names.put(id, name)
      },
    )

    database.close()
  }
}
