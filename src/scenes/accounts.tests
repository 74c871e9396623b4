// Signing up, logging in and logging out.
import server/scenarios { TestClient, anonymous, as_user }
import /src/main { with_server }
import ./steps { credentials, join, mailed_code, sign_up }

fn log_in(name: Str) -> TestClient {
  as_user(name).with_login(anonymous().post("/login", credentials(name).finish()))
}

test "only someone who can read an address's mail can sign up with it" with scenarios {
  with_server(() => {
    (for_ann, for_bo) = (mailed_code("ann"), mailed_code("bo"))
    expect join("ann", for_bo).status() == 403
    expect join("ann", for_ann).status() == 201
    expect join("ann", for_bo).status() == 403
    expect log_in("ann").post("/logout", "").status() == 204
  })
}

test "logging in takes the right password, and logging out ends just that session" with scenarios {
  with_server(() => {
    (first, second) = (sign_up("ann"), log_in("ann"))
    guess = `{"email":"ann@example.com","password":"a wrong password"}`
    expect anonymous().post("/login", guess).status() == 401
    expect second.post("/logout", "").status() == 204
    expect second.get("/teams").status() == 401 and first.get("/teams").status() == 200
  })
}
