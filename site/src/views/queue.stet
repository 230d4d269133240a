import browser
import ../state/figures
import ../state/playback
import ./words

pub view Queue() {
  task reveal_pick {
    run while playback.picks > 0
    restart on playback.picks

    await next_draw()
    scroll_to_explained()
  }

  <section aria-label="Queue" tabindex="-1">
    <h3>"{playback.queue.size} waiting"</h3>
    <div class="callers">
      for call in playback.queue { <WaitingCall call={call}/> }
    </div>
  </section>
}

// Window.scroll_into_view would scroll the page too, if the box wasn't all in the window.
fn scroll_to_explained() {
  chip = document.query_selector(".caller[aria-pressed=true]") else return
  box = document.element(".callers")
  (wanted, shown) = (chip.get_bounding_client_rect(), box.get_bounding_client_rect())
  if wanted.top < shown.top { box.scroll_by(top: (wanted.top - shown.top).floor()) }
  if wanted.bottom > shown.bottom { box.scroll_by(top: (wanted.bottom - shown.bottom).ceil()) }
}

view WaitingCall(call: Size) {
  ticket = figures.played.tickets.get(call) else return

  <button
    class="plain caller speaks-{ticket.call.language.name}"
    aria-pressed={playback.explained == call}
    on.click={playback.inspect(call, playback.time)}
  >
    <b class="caller-number">"Call {call + 1}"</b>
    <span class="caller-kind">"{ticket.call.language.label} · {ticket.call.topic.name}"</span>
    <b class="caller-wait">{words.minutes(ticket.waited_by(playback.time))}</b>
  </button>
}
