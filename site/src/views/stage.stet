// The replay: one moment of the shift, and the controls that move through it.
import ./explanation { Explanation }
import ./night_map { NightMap }
import ./queue { Queue }
import ./timeline { Timeline }
import ./transport { Transport }

pub view Stage() {
  <div class="stage dark">
    <div class="scene"><Transport/><NightMap/><Timeline/></div>
    <div class="sidelines"><Queue/><Explanation/></div>
  </div>
}
