import tasks
import server/scenarios {
  Reply, TestClient, anonymous, checkpoint, kill, set_disk_fault, start, wait,
}
import ./scenes {
  admin, admin_token, holder_of, issue_factory_key, issue_key, one_shift, second_admin,
  second_token, set_up, set_up_example, with_server,
}

with scenarios

test "only an admin issues keys, and a key outlasts a crash" {
  with_server(() => {
    wanted = `{"label":"Ann","role":"auditor"}`
    ann = holder_of(admin().post("/keys", wanted))
    kill()
    start([])

    forger = anonymous().with_header("authorization", "Bearer [REDACTED]")
    expect forger.post("/keys", wanted).status() == 401
    expect ann.post("/keys", wanted).status() == 403
  })
}

test "a factory's key names its factory, and no other key does" {
  with_server(() => {
    expect admin().post("/keys", `{"label":"a","role":"factory"}`).status() == 400
    expect issue_factory_key("delta").text_at("error") == "unknown_factory"
    expect admin().post("/keys", `{"label":"a","role":"auditor","factory":"delta"}`).status() == 400
  })
}

test "a key is listed without its token, and stops working when it's revoked" {
  with_server(() => {
    issued = issue_key("Ann", "auditor")
    (ann, id) = (holder_of(issued), issued.text_at("id"))
    listed = json.object().put("id", id).put("label", "Ann").put("role", "auditor")
    expect admin().get("/keys").json_at("items.0") == listed.put("issued_by", "root").finish()
    expect ann.get("/factories").status() == 200
    expect admin().delete("/keys/{id}").status() == 204
    expect ann.get("/factories").status() == 401
    expect admin().delete("/keys/{id}").status() == 404
  })
}

test "a key shows which admin issued it" {
  with_server(() => {
    _ = set_up("delta")
    issued = second_admin().post("/keys", `{"label":"Other","role":"factory","factory":"delta"}`)
    expect issued.text_at("issued_by") == "sam" and issued.text_at("factory") == "delta"
    keys = admin().get("/keys")
    expect [2, 3].map(at => keys.text_at("items.{at}.issued_by")) == ["root", "sam"]
  })
}

// A token looks just like a key's id, and a leaked one is what an admin has in hand.
test "a token that's mistaken for its key's id isn't logged" {
  with_server(() => {
    token = issue_key("Ann", "auditor").text_at("token")
    since = checkpoint()
    expect admin().delete("/keys/{token}").status() == 404
    expect not since.was_logged(token)
  })
}

// After a backup is restored, the log is what says which keys to revoke again.
test "managing keys logs which one was revoked, and no token, wherever it's sent" {
  with_server(() => {
    since = checkpoint()
    issued = issue_key("Ann", each("auditor", "brand"))
    (id, tokens) = (issued.text_at("id"), [issued.text_at("token"), "{admin_token}"])
    for client in [admin(), holder_of(issued), anonymous()] {
      for token in tokens {
        for path in ["/keys", "/keys/{token}", "/keys/{id}/{token}", "/keys?cursor={token}"] {
          for method in ["GET", "POST", "DELETE"] {
            _ = client.call(method, path, json.object().put("token", token).finish())
          }
        }
      }
    }

    expect admin().delete("/keys/{id}").status() == 204
    wait(1h)  // Refusals are logged in batches.
    expect since.places_reached(id) == [:log]
    for token in tokens { expect since.places_reached(token) == [] }
  })
}

// Sends a report with this client, and revokes its key, each after its own delay.
fn report_and_revoke(client: TestClient, key_id: Str, delays: [Duration]) -> List<Reply> {
  tasks.map_index(2, step => {
    _ = tasks.sleep(delays[step])
    if step == 0 {
      client.put("/factories/delta/staffing/2027-02-02", one_shift(1))
    } else {
      admin().delete("/keys/{key_id}")
    }
  })
}

// Sign-in only sees what has reached the disk, so it lets this write in, and `check_caller` has to
// stop it.
test "a write is refused if its key is revoked while it runs" {
  with_server(() => {
    (delta, issued) = (set_up("delta"), issue_factory_key("delta"))
    set_disk_fault(:slow(1s))
    replies = report_and_revoke(holder_of(issued), issued.text_at("id"), [100ms, 0s])
    set_disk_fault(:ok)

    expect replies.map(reply => reply.status()) == [401, 204]
    expect replies[0].text_at("error") == "key_revoked"
    expect delta.auditor.get("/factories/delta/staffing").body == `{"items":[]}`
  })
}

test "sending a body slowly doesn't keep a revoked key working" {
  with_server(() => {
    (delta, issued) = (set_up("delta"), issue_factory_key("delta"))
    slow = holder_of(issued).with_slow_body(10s)
    expect slow.put("/factories/delta/staffing/2027-02-01", one_shift(1)).status() == 200

    // The server library turns it away as a request that never started.
    replies = report_and_revoke(slow, issued.text_at("id"), [0s, 5s])
    expect replies.map(reply => reply.status()) == [503, 204]
    expect delta.auditor.get("/factories/delta/staffing").int_at("items.size") == 1
  })
}

test "a key outlasts the admin who issued it" {
  with_server(() => {
    delta = set_up_example()
    found = delta.example_audit()
    start(["ADMIN_TOKENS=sam:{second_token}"])

    expect admin().get("/keys").status() == 401
    expect found.status() == 200 and delta.example_audit().body == found.body
    keys = second_admin().get("/keys")
    expect List.filled_by(keys.int_at("items.size"), at => keys.text_at("items.{at}.issued_by"))
      == ["root", "root", "root"]
  })
}
