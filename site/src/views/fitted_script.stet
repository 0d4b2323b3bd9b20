// The pipeline's output, to read, copy or download.
import browser
import icons { Icon }
import extra/code_view
import widgets/toasts
import ../workspace

const file_name = "fitted-script.txt"

pub view FittedScript() {
  <code_view.Code text={workspace.report.script()} title={file_name}/>
}

pub view DownloadButton() {
  <button
    class="primary"
    aria-label="Download the fitted script"
    disabled={workspace.report.messages.is_empty()}
    on.click={download()}
  >
    <Icon name={icons.download}/><span class="wide-only">"Download the fitted script"</span>
  </button>
}

fn download() {
  Files.download(File([workspace.report.script()], file_name))
  left = workspace.rewrites.size
  if left > 0 {
    toasts.show(
      "Downloaded, with {left.with_noun("message", "messages")} still to rewrite.",
      kind: :warning,
    )
  }
}
