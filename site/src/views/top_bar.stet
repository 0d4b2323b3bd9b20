import icons { Icon }
import widgets/menus
import ../replacing
import ./fitted_script { DownloadButton }
import ./help { Help }
import ./logo { Logo }

pub view TopBar() {
  <header class="top-bar">
    <Logo/>
    <p class="muted">"Pours translated dialogue into a game's small text boxes."</p>
    <div class="row end">
      <Help/>
      <menus.Menu aria-label="More" class="ghost icon">
        view label() { <Icon name={icons.ellipsis}/> }
        <menus.MenuItem on.click={replacing.clear_script()}>"Clear the script"</menus.MenuItem>
        <menus.MenuItem on.click={replacing.restore_sample()}>
          "Go back to the sample"
        </menus.MenuItem>
      </menus.Menu>
      <DownloadButton/>
    </div>
  </header>
}
