// The picture of the tent.
import ../rules/rig
import ../show
import ./pendulums { Pendulums }
import ./tent { Tent }

pub view Stage() {
  <div class="stage">
    <div class="camera">
      <svg viewBox="0 0 {rig.width} {rig.height}" aria-hidden="true"><Tent/></svg>
      <svg
        class="moving"
        viewBox="0 0 {rig.width} {rig.height}"
        role="img"
        aria-label="Fifteen pendulums in a circus tent"
      >
        <Pendulums tick={show.tick}/>
      </svg>
    </div>
  </div>
}
