// The pipeline's stages in a row, each with what it did.
import ../rules/tally { tally }
import ../workspace

pub view Stages() {
  live total = tally(workspace.report)

  <ol class="stages" aria-label="Stages">
    <li><b>{@total.old_breaks.with_commas()}</b>" old breaks removed"</li>
    <li><b>{@total.words.with_commas()}</b>" words measured"</li>
    <li class.has-faults={@total.splits_at_pauses < @total.splits}>
      <b>"{@total.splits_at_pauses.with_commas()} of {@total.splits.with_commas()}"</b>
      " splits at a pause"
    </li>
    <li class="verdict" class.has-faults={@total.fitting_boxes < @total.boxes}>
      <b>"{@total.fitting_boxes.with_commas()} of {@total.boxes.with_commas()}"</b>" boxes fit"
    </li>
  </ol>
}
