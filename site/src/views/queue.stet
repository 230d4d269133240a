import ../state/plan
import ../state/playback
import ./words

pub view Queue() {
  <section aria-label="Queue" tabindex="-1">
    <h3>"{playback.queue.size} waiting"</h3>
    <div class="callers">
      for call in playback.queue { <WaitingCall call={call}/> }
    </div>
  </section>
}

view WaitingCall(call: Size) {
  ticket = plan.played.tickets.get(call) else return

  <button
    class="plain caller speaks-{ticket.call.language.name}"
    aria-pressed={playback.explained == call}
    on.click={playback.inspect(call, playback.time)}
  >
    <span class="caller-kind">"{ticket.call.language.label} · {ticket.call.topic.name}"</span>
    <b class="caller-wait">{words.minutes(ticket.waited_by(playback.time))}</b>
  </button>
}
