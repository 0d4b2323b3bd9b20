// Which row of the boxes a message is in.
import ../rules/box_kind { BoxKind }

pub view BoxName(kind: BoxKind) {
  <p class="box-name muted">
    <span class="badge" class.primary={kind.row_line is not none}>{kind.name}</span>
    " {kind.frame.width} px × {kind.frame.lines.with_noun("line", "lines")}"
    if kind.limit is some(limit) { ", at most {limit.with_noun("box", "boxes")}" }
    if kind.keeps_breaks { ", breaks kept" }
  </p>
}
