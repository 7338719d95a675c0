// The fakes and the keys that the server has in a scene. A file of scenes gets them by `with main`.
import keys { FakeKeys }
import server/scenarios

with scenarios

pub const admin_token: Str = "the admin's token for tests"

// The test database accepts any client, so its password is empty.
with Keys, KeyChecks =
  FakeKeys.with_keys([("DATABASE_URL", "".bytes), ("ADMIN_TOKEN", admin_token.bytes)])
