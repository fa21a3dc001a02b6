// What a write does when it's sent again under the same `idempotency-key`.
import server/scenarios { kill, start }
import ./scenes { hours_each, set_up_example, with_retry_key, with_server }

with scenarios

const reports = "/factories/delta/staffing"

test "a late retry doesn't undo a correction" {
  with_server(() => {
    delta = set_up_example(retry_key: "a")
    (day, first) = ("{reports}/2027-01-05", with_retry_key(delta.factory, "a"))
    expect with_retry_key(delta.factory, "b").put(day, hours_each(12)).int_at("version") == 2
    kill()
    start([])

    retry = first.put(day, hours_each(8))
    expect retry.status() == 200 and retry.int_at("version") == 1
    expect delta.factory.get(reports).int_at("items.size") == 3  // One is the day before's.
    expect delta.example_audit().json_at("flags") == "[]"

    reused = first.put(day, hours_each(9))
    expect reused.status() == 409 and reused.text_at("error") == "key_reused"

    expect delta.factory.put(day, hours_each(8)).int_at("version") == 3
    expect delta.example_audit().json_at("flags.0.shortfall_minutes") == "1360.000"
  })
}
