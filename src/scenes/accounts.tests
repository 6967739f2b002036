// Joining, being put in a team and logging out.
import json
import server/scenarios { anonymous, Reply }
import ../main { with_server, with_server_from }
import ./helpers/ops_and_web { set_up_ops_and_web }
import ./helpers/steps { add_policy, join_team, log_in, sign_up }

test "only an administrator puts someone in a team" with scenarios {
  with_server(() => {
    (admin, ann) = (log_in("root"), sign_up("ann"))
    expect ann.put("/teams/red/members/ann", "").status() == 403
    expect admin.put("/teams/red/members/ann", "").status() == 204
    expect admin.put("/teams/red/members/nobody", "").status() == 404
    expect ann.get("/teams").json_at("memberships") == `[{"team":"red","member":"ann"}]`
  })
}

fn send_login(path: Str, name: Str) -> Reply {
  anonymous()
    .post(path, json.object().put("name", name).put("password", "a long password").finish())
}

test "nobody joins under a name that would mislead an administrator" with scenarios {
  name = each("r\u{43e}\u{43e}t", "\u{ff52}oot", "ann@example.com", "Ann Lee")
  with_server(() => {
    refused = send_login("/join", name)
    expect refused.status() == 400 and refused.text_at("error") == "bad_name"
    expect refused.text_at("message").contains("ASCII letters, digits")
    expect send_login("/login", name).status() == 401
  })
}

test "a name may have capitals, digits and some punctuation" with scenarios {
  with_server(() => {
    expect send_login("/join", "Ann.Lee-2_x").status() == 200
    expect log_in("root").put("/teams/red/members/Ann.Lee-2_x", "").status() == 204
    expect send_login("/join", "ROOT").status() == 409
    for name in ["", ".", "..", "a".repeat(65)] {
      expect send_login("/join", name).text_at("error") == "bad_name"
    }
  })
}

const name_chars = "ABCDEFGHIJKLMNOPQRSTUVWXYZabcdefghijklmnopqrstuvwxyz0123456789._-"

test "a name is accepted just if its characters are allowed, and can then be put in a team" (
  drawn: [Char; 8],
) with scenarios {
  with_server(() => {
    admin = log_in("root")
    for number, char in List.filled_by(128, code => Char(u8(code))) + drawn {
      name = ["{char}n{number}n", "n{number}n{char}n", "n{number}n{char}"][number % 3]
      joined = send_login("/join", name)
      if name_chars.char_list().has(char) {
        expect joined.status() == 200 and admin.put("/teams/red/members/{name}", "").status() == 204
      } else {
        expect joined.status() == 400 and joined.text_at("error") == "bad_name"
      }
    }
  })
}

test "ADMIN_NAME and a stored account may have any spelling" with scenarios {
  with_server_from(["ADMIN_NAME=zoë", "ADMIN_PASSWORD=a long password"], [], () => {
    scenarios.start(["ADMIN_NAME=root", "ADMIN_PASSWORD=root password"])
    expect send_login("/login", "zoë").status() == 200
    admin = log_in("root")
    expect admin.put("/teams/red/members/zo%C3%AB", "").status() == 204
    expect admin.delete("/teams/red/members/zo%C3%AB").status() == 204
  })
}

test "someone who is in no team sees nothing" with scenarios {
  with_server(() => {
    admin = log_in("root")
    ann = join_team(admin, "ann", "red")
    add_policy(admin, "shared", ["blue"])
    expect ann.get("/policies/shared").status() == 200
    expect admin.delete("/teams/red/members/ann").status() == 204
    expect ann.get("/policies/shared").status() == 403
  })
}

test "a token stops working when its holder logs out" with scenarios {
  with_server(() => {
    bo = set_up_ops_and_web().bo
    expect bo.post("/logout", "").status() == 204
    expect bo.get("/edits").status() == 401
  })
}
