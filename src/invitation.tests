import server/scenarios { anonymous, start }
import ./account
import ./main { play }

with scenarios

test "with an invitation word set, a stranger can't make an account" {
  play(() => {
    start(["JOIN_WORD=back-seat-pickles"])
    reply = anonymous().post_call(Server.account.join("Mal", "a-password"))
    expect reply.status() == 400 and reply.contains("That isn't the invitation word.")
    expect anonymous().send(Server.account.sign_in("Mal", "a-password")) fails e
      and e.message == "Those details don't match an account."
  })
}
