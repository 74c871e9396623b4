// Signing up, logging in and logging out.
import server/scenarios { TestClient, anonymous, as_user }
import /src/main { with_server }
import ./steps { credentials, join, mailed_code }

fn log_in(name: Str) -> TestClient {
  as_user(name).with_login(anonymous().post("/login", credentials(name).finish()))
}

test "only someone who can read an address's mail can sign up with it" with scenarios {
  with_server(() => {
    (for_ann, for_bo) = (mailed_code("ann"), mailed_code("bo"))
    expect join("ann", for_bo).status() == 403
    expect join("ann", for_ann).status() == 201
    expect join("ann", for_bo).status() == 403
    expect log_in("ann").post("/logout", "").status() == 204
  })
}
