// Adding and removing crewing officers when the service starts.
import server/scenarios { checkpoint, power_loss }
import ./helpers/service { log_in, login_status, relief_at, restart, with_server }
import ./helpers/setups { booked_for_suez, usual_ship }

with scenarios

test "one start replaces an officer, whose bookings stay and whose name can't be added again" {
  with_server(() => {
    (tern, _) = booked_for_suez()
    restart(added: "second", removed: each("office", "OFFICE"))
    expect tern.office.get(tern.path).status() == 401 and login_status("office") == 401
    expect relief_at(log_in("second").get(tern.path), "posts.0.relief") == "ann suez suez"

    for name in ["office", "Office"] {
      power_loss()
      restart(added: name, removed: "")
      expect tern.office.get(tern.path).status() == 401 and login_status(name) == 401
    }
  })
}

test "the last officer, a seafarer or a stranger isn't removed, and the service warns and starts" {
  with_server(() => {
    tern = usual_ship()
    for (added, removed, warning) in [
      ("office", "office", "is the last officer"),
      ("max", "office", "is the last officer"),  // A seafarer's login can't be added.
      ("second", "max", "isn't an officer"),
      ("second", "nobody", "isn't an officer"),
      ("second", " not/a name ", "isn't an officer"),
    ] {
      since = checkpoint()
      restart(added, removed)
      expect tern.office.get("/ships").status() == 200
      expect login_status("max") == 200 and tern.master.client.get(tern.path).status() == 200
      expect since.was_logged(warning)
    }
  })
}

test "an officer who has been removed doesn't count as another" {
  with_server(() => {
    restart(added: "second", removed: "office")
    restart(added: "office", removed: "second")
    expect login_status("second") == 200
  })
}

test "whatever fails during a start, an officer is replaced, or else stays with a warning" {
  set_time_limit(120s)
  with_server(() => {
    (office, since) = (log_in("office"), checkpoint())
    simulate(() => restart(added: "second", removed: "office"))
    status = office.get("/ships").status()

    // If a bad disk keeps the new officer from being added, the old one is the last.
    if login_status("second") == 200 {
      expect status == 401
    } else {
      expect status == 200 and since.was_logged("is the last officer")
    }
  })
}
