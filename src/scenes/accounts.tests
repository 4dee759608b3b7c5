// Signing up, logging in and out, and deleting an account.
import server/scenarios { anonymous, as_user, day, kill, start, wait }
import /src/main { with_server }
import ./replies { is_refused }
import ./requests { delete_account, join, log_in, new_review, sign_up, with_key }

with scenarios

test "a form signs up, logs in and deletes an account, as JSON does" {
  with_server(() => {
    for path in ["/join", "/login"] {
      reply = anonymous().post(path, "name=ann&password=ann+password", :form)
      expect as_user("ann").with_login(reply).get("/reviews").status() == 200
    }

    expect log_in("ann").call("DELETE", "/me", "password=ann+password", :form).status() == 204
  })
}

test "nobody signs up with an email address, since they could never be named as a reviewer" {
  with_server(() => {
    reply = join(anonymous(), "cy@example.com", "a long password")
    expect is_refused(reply, 400, "bad_name")
  })
}

test "a sign-up that's repeated under its idempotency key finds the name taken" {
  with_server(() => {
    visitor = with_key(anonymous())
    expect join(visitor, "cy", "a long password").status() == 200
    expect is_refused(join(visitor, "cy", "a long password"), 409, "taken")
  })
}

test "logging out ends just that session, even after a restart" {
  with_server(() => {
    (first, second) = (sign_up("ann"), log_in("ann"))
    expect second.post("/logout", "").status() == 204
    for _ in 0..2 {
      expect second.get("/reviews").status() == 401 and first.get("/reviews").status() == 200

      kill()
      start([])
    }
  })
}

test "an old session needs the password to delete the account" {
  with_server(() => {
    ann = sign_up("ann")
    wait(day)
    expect ann.delete("/me").status() == 403
    expect delete_account(ann, "ann password").status() == 204
  })
}

test "a new session needs the password too, and its reviewers lose nothing without it" {
  with_server(() => {
    (ann, bob) = (sign_up("ann"), sign_up("bob"))
    review = new_review(ann)
    _ = review.respond(1)
    expect review.close().status() == 200
    _ = review.add_reviewer("bob")

    for body in [`{"password":"not my password"}`, `{}`, ""] {
      expect ann.call("DELETE", "/me", body).status() == 403
    }

    wait(1m)
    expect review.tree().status() == 200 and review.by(bob).report().status() == 200
    expect delete_account(ann, "ann password").status() == 204
  })
}

table NotHers | body: Str {
  no_body     | ""
  no_field    | `{}`
  null        | `{"password":null}`
  empty       | `{"password":""}`
  cut_short   | `{"password":"ann passwor"}`
  other_case  | `{"password":"Ann password"}`
  anothers    | `{"password":"bo password"}`
}

test "only its own password deletes an account, however old the session is" (
  seconds: u16,
  logs_in_again: Bool,
  sent: NotHers,
) {
  with_server(() => {
    (joined, _) = (sign_up("ann"), sign_up("bo"))
    ann = if logs_in_again { log_in("ann") } else { joined }
    review = new_review(ann)
    wait(Duration.from_seconds(seconds))
    expect ann.call("DELETE", "/me", sent.body).status() == 403
    expect review.tree().status() == 200
    expect delete_account(ann, "ann password").status() == 204
    expect review.tree().status() == 401
  })
}

test "a deleted account's reviews are gone, even for someone who takes its name" {
  with_server(() => {
    (ann, bo) = (sign_up("ann"), sign_up("bo"))
    (hers, his) = (new_review(ann), new_review(bo))
    _ = hers.add_reviewer("bo")
    _ = his.add_reviewer("ann")
    expect hers.by(bo).tree().status() == 200 and his.by(ann).tree().status() == 200

    expect delete_account(ann, "ann password").status() == 204
    expect bo.get("/shared-reviews").int_at("reviews.size") == 0
    wait(1m)
    expect hers.by(bo).tree().status() == 404
      and bo.get("/shared-reviews").int_at("reviews.size") == 0
    expect his.reviewers().json_at("reviewers") == "[]"

    newcomer = sign_up("ann")
    expect hers.by(newcomer).tree().status() == 404 and his.by(newcomer).tree().status() == 404
  })
}
