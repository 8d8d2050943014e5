import json
import server/scenarios { Reply, anonymous, as_user, checkpoint, run_command, start }
import /src/helpers { sign_up }
import /src/main { with_server }

with scenarios

const raven: Text = "the-raven-flies-at-dusk"

// `code` is JSON.
fn join_with(name: Str, code: Text?) -> Reply {
  extra = if code is some(sent) { `,"code":` + sent } else { "" }
  anonymous().post("/join", `{"name":"` + name + `","password":"a long password"` + extra + `}`)
}

fn try_log_in(name: Str) -> Int {
  anonymous().post("/login", "name={name}&password=a+long+password", :form).status()
}

test "while sign-up is closed, joining takes the code, and logging in doesn't" {
  with_server(() => {
    _ = sign_up("gail")
    since = checkpoint()
    start(["SIGNUP_CODE={raven}"])

    wrong = json.quote("the-raven-flies-at-dawn")
    refusals = [join_with("mal", none), join_with("mal", wrong), join_with("gail", wrong)]
    for refusal in refusals {
      expect refusal.status() == 403 and refusal.text_at("error") == "signup_closed"
      expect refusal.body == refusals[0].body and not refusal.contains(raven)
    }

    expect try_log_in("mal") == 401
    expect helpers.log_in("gail").get("/campaigns").status() == 200

    (joined, taken) = (join_with("mal", json.quote(raven)), join_with("gail", json.quote(raven)))
    expect joined.status() == 200 and not joined.contains(raven)
    expect as_user("mal").with_login(joined).get("/campaigns").status() == 200
    expect try_log_in("mal") == 200
    expect taken.status() == 409 and not taken.contains(raven)

    form = "name=ann&password=a+long+password&code={raven}"
    expect anonymous().post("/join", form, :form).status() == 200
    expect since.places_reached(raven).is_empty()
  })
}

test "nothing but the code itself opens sign-up" {
  scenarios.run(main.main, settings: ["SIGNUP_CODE={raven}"], () => {
    since = checkpoint()
    near_misses = ["", raven[1..], raven + "s", raven + " ", raven + "\u{0}", raven.upper_ascii()]
    for code in near_misses.map(text => json.quote(text))
        + ["null", "true", "7", json.encode([raven])] {
      refusal = join_with("mal", code)
      expect refusal.status() == 403 and refusal.text_at("error") == "signup_closed"
    }

    expect try_log_in("mal") == 401
    expect since.places_reached(raven).is_empty()
  })
}

test "while sign-up is open, a code makes no difference" {
  with_server(() => {
    expect join_with("ann", none).status() == 200
    expect join_with("bo", `"anything"`).status() == 200
  })
}

test "the server starts only if its code has 16 characters" {
  scenarios.run(main.main, autostart: false, () => {
    for code in ["", "short", "x".repeat(15), "é".repeat(15)] {
      ended = run_command("SIGNUP_CODE='{code}'")
      expect ended.exit_code == 2
      expect ended.stderr.contains("SIGNUP_CODE: must have at least 16 characters")
      expect code.is_empty() or not (ended.stdout + ended.stderr).contains(code)
    }

    start(["SIGNUP_CODE={"é".repeat(16)}"])
    expect join_with("ann", json.quote("é".repeat(16))).status() == 200
  })
}
