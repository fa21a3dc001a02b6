import server/scenarios
import ./scenes { set_up_example, with_server }

test "a page has 1 to 500 items" with scenarios {
  with_server(() => {
    delta = set_up_example()
    for (limit, status) in [(1, 200), (500, 200), (0, 400), (501, 400)] {
      expect delta.brand.get("{delta.path}/orders?limit={limit}").status() == status
    }
  })
}
