// Scenes get their users from `joined` and `signed_in`.
import test_tabs { css, open_tab }
import server/scenarios {
  Checkpoint, TestClient, anonymous, as_user, becomes_true, checkpoint, last_as_reply, wait,
}
import ./main { play }
import ./people { invitation_code }
import ./reset
import ./screens { sign_in_by_form }

// Someone whom the admin has invited, and who has chosen a password and signed in.
//
// `Server.FILE.NAME(…)` makes the call that the page would. A client's `send` sends it and returns
// the result, or fails as it would on the page. `post_call` returns the whole reply.
pub fn joined(name: Str, role: Role = :engineer) -> TestClient {
  code = invitation_code(signed_in("admin"), name, role)
  anonymous().send(Server.reset.set_password(code, "a-password"))
  signed_in(name)
}

pub fn address_of(name: Str) -> Text { "{name.lower_ascii()}@example.com" }

// Returns the code in the newest mail to them, which starts with that or with a link that ends in
// it.
pub fn mailed_code(name: Str, since: Checkpoint) -> Text {
  to_them: Text = "MAIL {address_of(name)}"
  expect becomes_true(20s, () => not since.outgoing_calls(to_them).is_empty())
  line = copy last_as_reply(since.outgoing_calls(to_them)).body.lines()[0]
  Text(line.cut('#').1 else line)
}

// The settings in `play` add an admin, who is `signed_in("admin")`.
pub fn signed_in(name: Str) -> TestClient {
  signing_in = Server.account.sign_in(address_of(name), "a-password")
  as_user(name).with_login(anonymous().post_call(signing_in))
}

test "signing in takes the right password, which its owner can change" with scenarios, test_tabs {
  play(() => {
    (_, tab) = (joined("ann"), open_tab("/"))
    sign_in_by_form(tab, "ann", "a-wrong-one")
    expect tab.is_visible("Those details don't match an account.")
    sign_in_by_form(tab, "ann", "a-password")
    tab.visit("/account")
    tab.type("Current password", "a-password")
    tab.type("New password", "another-password")
    tab.click("Change password")
    expect tab.is_visible("Your password has been changed.")
  })
}

test "nobody joins without an invitation, and no mail is sent to them" with scenarios, test_tabs {
  code = each("null", `""`, `"123456"`)
  play(() => {
    since = checkpoint()
    body = `{"name":"bo","email":"bo@example.com","password":"a-password","code":` + code + "}"
    reply = anonymous().post("/_calls/account/join", body)
    expect reply.status() == 403 and reply.text_at("message") == "You need an invitation to join."
    wait(1m)
    expect since.outgoing_calls("MAIL {address_of("bo")}").is_empty()
    expect anonymous().send(Server.account.sign_in(address_of("bo"), "a-password")) fails _

    tab = open_tab("/")
    expect tab.is_visible("New here? Ask your lead for an invitation.")
    expect tab.texts(css("button, a")) == ["Sign in", "Forgot your password?"]
  })
}
