// The timeline under the stage, with a mark for each event, and its buttons.
import ./controls { ReplayControls }
import ./rules/wording { show_time }
import ./show

pub view Timeline() {
  live earliest = show.player.recording.earliest
  live latest = show.player.recording.latest
  live moment = show.player.moment()

  <div class="timeline" class.replaying={show.is_replaying}>
    <div class="track">
      <span class="earliest">{show_time(@earliest)}</span>
      <b class="shown">{show_time(@moment)}</b>
      <span class="latest">{show_time(@latest)}</span>
      <Marks earliest={@earliest} latest={@latest}/>
      <input
        type="range"
        aria-label="Timeline"
        aria-valuetext={show_time(@moment)}
        min={@earliest}
        max={@latest}
        value={@moment}
        on.pointerdown={show.halt()}
        on.input={show.go_to(value)}
      />
    </div>
    <ReplayControls/>
  </div>
}

// The marks are one path, measured in ticks, so that only its frame changes as time goes by.
view Marks(earliest: Int, latest: Int) {
  live events = show.player.recording.events
  live strokes = @events.map(moment => "M{moment} 0v1").join("")

  <svg
    class="marks"
    role="img"
    aria-label={@events.size.with_noun("event", "events")}
    viewBox="{earliest} 0 {max(latest - earliest, 1)} 1"
    preserveAspectRatio="none"
  >
    <path d={@strokes}/>
  </svg>
}
