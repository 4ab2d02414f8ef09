// Lets a scene have names that earlier releases saved, and that no export now accepts.
import server/members
import server/saved_state
import server/scenarios { TestClient, start }
import ./helpers { id_of }
import ./main { play_on }
import ./people
import ./roles { Role }
import ./state { database, UserName }

// In this scene, a start can have a new admin at OLD_ADMIN give OLD_ID the name OLD_NAME.
pub fn play_with_old_data(scene: fn()) { play_on(save_old_name_and_serve, scene) }

// Invites this account, and has `play_with_old_data` give it a name that's taken. Returns its id.
pub fn invited_namesake(officer: TestClient, account_name: UserName, name: UserName) -> Text {
  officer.send(Server.people.invite(account_name, "{account_name}@example.com", :firefighter))
  id = id_of(officer, account_name)
  start(["OLD_ID={id}", "OLD_NAME={name}", "OLD_ADMIN=former@example.com"])
  id
}

fn save_old_name_and_serve() -> u8 {
  if Env.get("OLD_ID") is some(id) and Env.get("OLD_NAME") is some(name) {
    save_old_name("{id}", UserName.of("{name}") else panic("tests give a valid name")) catch e {
      panic("the old data wasn't saved: {e}")
    }
  }

  main.main()
}

fn save_old_name(id: Str, name: UserName) {
  with saved_state.Store = database.open(state.store_options) {
    rank = Role.admin.rank()
    members.add_admin_from_env_with(
      "OLD_ADMIN",
      "ADMIN_PASSWORD",
      database,
      rank,
      (draft, admin) => {
        draft.state.names.insert(admin.id, "Former admin")
        draft.state.names.put(id, name)
      },
    )

    database.close()
  }
}
