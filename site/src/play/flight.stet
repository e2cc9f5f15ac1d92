// The clock of the sortie that's being shown. The round already has its outcome, so a flight is
// safe to cut short.
import ../rules/airfield { Hop }
import ../scene/playback { Playback }
import ../sound

const hurried_speed = 4.0

pub helper flight_clock() {
  pub var sortie: Playback? = none
  var speed = 1.0

  pub live is_under_way = @sortie is not none

  // With reduced motion there's no flight, and the birds land at once.
  pub fn launch(chain: [Hop]) {
    if not Window.matches_media("(prefers-reduced-motion: reduce)") { play_out(chain) }
  }

  pub fn hurry() { @speed = hurried_speed }

  pub fn cut_short() {
    play_out.stop()
    @sortie = none
  }

  action play_out(chain: List<Hop>) {
    restart if running

    @speed = 1.0
    @sortie = Playback { chain, seconds: 0.0 }
    var seconds = 0.0, takeoffs = 0, last_frame = await Window.next_frame()
    while seconds < playback.duration(chain) {
      now = await Window.next_frame()
      seconds += @speed * (now - last_frame) / 1000.0
      last_frame = now
      @sortie = Playback { chain, seconds }
      if takeoffs < chain.size and seconds >= playback.takeoff_time(takeoffs) {
        sound.takeoff(takeoffs)
        takeoffs += 1
      }
    }

    @sortie = none
  }
}
