import server/scenarios { anonymous, kill, start }
import ./scenes { admin, holder_of, issue_factory_key, with_server }

with scenarios

test "only an admin issues keys, and a key outlasts a crash" {
  with_server(() => {
    wanted = `{"label":"Ann","role":"auditor"}`
    ann = holder_of(admin().post("/keys", wanted))
    kill()
    start([])

    forger = anonymous().with_header("authorization", "Bearer [REDACTED]")
    expect forger.post("/keys", wanted).status() == 401
    expect ann.post("/keys", wanted).status() == 403
  })
}

test "a factory's key names its factory, and no other key does" {
  with_server(() => {
    expect admin().post("/keys", `{"label":"a","role":"factory"}`).status() == 400
    expect issue_factory_key("delta").text_at("error") == "unknown_factory"
    expect admin().post("/keys", `{"label":"a","role":"auditor","factory":"delta"}`).status() == 400
  })
}
