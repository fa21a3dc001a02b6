import server/scenarios { anonymous, kill, start }
import ./scenes { admin, holder_of, issue_factory_key, issue_key, with_server }

with scenarios

test "only an admin issues keys, and a key outlasts a crash" {
  with_server(() => {
    wanted = `{"label":"Ann","role":"auditor"}`
    ann = holder_of(admin().post("/keys", wanted))
    kill()
    start([])

    forger = anonymous().with_header("authorization", "Bearer [REDACTED]")
    expect forger.post("/keys", wanted).status() == 401
    expect ann.post("/keys", wanted).status() == 403
  })
}

test "a factory's key names its factory, and no other key does" {
  with_server(() => {
    expect admin().post("/keys", `{"label":"a","role":"factory"}`).status() == 400
    expect issue_factory_key("delta").text_at("error") == "unknown_factory"
    expect admin().post("/keys", `{"label":"a","role":"auditor","factory":"delta"}`).status() == 400
  })
}

test "a key is listed without its token, and stops working when it's revoked" {
  with_server(() => {
    issued = issue_key("Ann", "auditor")
    (ann, id) = (holder_of(issued), issued.text_at("id"))
    listed = json.object().put("id", id).put("label", "Ann").put("role", "auditor")
    expect admin().get("/keys").json_at("items.0") == listed.finish()
    expect ann.get("/factories").status() == 200
    expect admin().delete("/keys/{id}").status() == 204
    expect ann.get("/factories").status() == 401
    expect admin().delete("/keys/{id}").status() == 404
  })
}
