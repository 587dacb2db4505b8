import icons { Icon }
import ../../src/chat { ShownMessage }

pub const chat_form_id = "chat"

pub view ChatPanel(code: Text, messages: List<ShownMessage>) {
  var sent_count = 0

  <aside class="chatter card stack">
    <h2>"Chatter"</h2>
    <div class="messages" role="log" aria-label="Messages" tabindex="0" follow={@sent_count}>
      if messages.is_empty() { <p class="muted">"It's suspiciously quiet."</p> }
      for message in messages {
        <div class="message" class.mine={message.is_mine}>
          <small class="muted">
            if message.is_mine { "You" } else { {message.author} }
          </small>
          <p>{message.text}</p>
        </div>
      }
    </div>
    <form
      id={chat_form_id}
      class="row"
      key={code}
      on.submit={
        await Server.chat.say(code, form)
        form.reset()
        @sent_count += 1
      }
    >
      <div>
        <input
          name="text"
          aria-label="Message"
          placeholder="Accuse someone…"
          autocomplete="off"
          required
        />
      </div>
      <button class="icon" aria-label="Send"><Icon name={icons.send_horizontal}/></button>
    </form>
  </aside>
}
