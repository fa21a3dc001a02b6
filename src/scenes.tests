// Helpers for the tests that run the real server on a simulated network, disk and clock. Each
// scene starts on 2027-03-01, just after 09:00 UTC.
import server/scenarios { Reply, TestClient, as_user }

const admin_token = "a-token-for-the-tests-only"

pub const server_settings: List<Text> = ["ADMIN_TOKENS=root:{admin_token}"]

pub fn admin() -> TestClient {
  as_user("admin").with_header("authorization", "Bearer {admin_token}")
}

// The client that holds a key which has just been issued.
pub fn holder_of(issued: Reply) -> TestClient {
  as_user(issued.text_at("label")).with_login(issued)
}
