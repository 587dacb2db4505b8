// A ride's notices. Stet would put them at the foot of the screen, over the button that leads to a
// turn, or in a form that may be out of sight. ../notice_layout.css shares out the room.
import notices { Notice, Notices }
import ../../share/route { Stage }
import ./chat_panel { chat_form_id }

pub view NoticeBoard(stage: Stage) {
  // It's too late to try again once the bus has moved on. A refusal stays, since "The bus isn't at
  // that stop now." comes together with the next stop.
  task forget_unsent {
    restart on stage

    for failure in notices.all.filter(it => is_for_board(it) and it.kind == :unreachable) {
      failure.choose(:dismiss)

      // If Stet thinks that it may not have been read, it comes back once as a status message.
      await until not notices.all.has(failure)
      for echo in notices.all.filter(it => it.is_status and it.text == failure.text) {
        echo.choose(:dismiss)
      }
    }
  }

  <div class="notice-board">
    for is_status in [false, true] {
      <Notices class="newest-first" status={is_status}>
        view show(notice) {
          if is_for_board(notice) {
            <div class="notice">
              <p>
                {notice.text} if notice.quote != "" { " " <q>{notice.quote}</q> }
              </p>
              <notices.Buttons notice={notice}/>
            </div>
          }
        }
      </Notices>
    }
  </div>
}

// A message that couldn't be sent has its error beside it, and can be sent at any later stop.
fn is_for_board(notice: Notice) -> Bool { notice.is_status or notice.form != chat_form_id }
