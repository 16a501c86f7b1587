// The reasons why a model has no template.
import ../rules/reasons { Reason, count_ruled_out }
import ../rules/scene { Scene }
import ../state/placement
import ../wording

// `extra` draws whatever goes under a reason, given its place in the list.
pub view ReasonList(scene: Scene, reasons: [Reason], extra: view(Int)) {
  total = count_ruled_out(reasons)

  <p>"The camera fits at {total.with_commas()} positions, and every one fails."</p>
  <ol class="reasons">
    for i, reason in reasons key i {
      count = reason.positions.size.with_commas()
      <li>
        <b>{wording.broken(reason.rule, scene)}</b>
        <span>
          if reason.positions.size == total {
            "Rules out all {count}."
          } else if i == 0 {
            "Rules out {count}."
          } else if i == reasons.size - 1 {
            "Rules out the last {count}."
          } else {
            "Rules out {count} more."
          }
        </span>
        extra(i)
      </li>
    }
  </ol>
}

pub view Refusal() {
  if placement.reasons.is_empty() { return }

  <section>
    <h3>"No position works"</h3>
    <ReasonList scene={placement.scene} reasons={placement.reasons}>
      view extra(i) {
        if placement.near_misses.get(i) is some(some(at)) {
          <button class="link" on.click={placement.try_at(at)}>"Show where only this fails"</button>
        }
      }
    </ReasonList>
  </section>
}
