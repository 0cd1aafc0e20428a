import icons { Icon }
import widgets/tabs
import widgets/toasts
import widgets/tooltips
import ./clock
import ./commands
import ./edits
import ./gestures
import ./rules/scenes { Scene }
import ./steps
import ./switcher
import ./views/inspector { Inspector }
import ./views/ropes { Ropes }
import ./views/stage { Stage }
import ./views/tray { Tray }
import ./views/winches { Winches }

view Page() {
  <div class="app dark" on.keydown={commands.hear(event)}>
    <header class="masthead">
      <h1>"Ropes " <em>"&"</em> " Elevator Cars"</h1>
      <tabs.Tabs
        id="scenes"
        aria-label="Rigs"
        items={Scene.all}
        selected={switcher.scene}
        on.select={switcher.open(value)}
      >
        view label(scene) { {scene.title} }
      </tabs.Tabs>
    </header>
    <main>
      <tabs.Panel id="scenes" class="workshop">
        <Tray/>
        <div class="stage"><Stage/><p class="hint" role="status">{gestures.hint}</p></div>
        <div class="intro">
          <p class="invitation">{scenes.invitation(switcher.scene)}</p>
          <Transport/>
          <Winches/>
        </div>
        <aside class="panel" tabindex="-1"><Inspector/><Ropes/></aside>
      </tabs.Panel>
    </main>
    <commands.Help/>
    <toasts.ToastList/>
    <tooltips.Tooltips/>
  </div>
}

view Transport() {
  <div class="transport">
    <button on.click={clock.toggle_pause()}>
      if clock.is_paused {
        <Icon name={icons.play}/>"Play"
      } else {
        <Icon name={icons.pause}/>"Pause"
      }
    </button>
    <button on.click={edits.reset()}><Icon name={icons.rotate_ccw}/>"Reset"</button>
    <button
      class="ghost icon end"
      aria-label="Undo"
      data-tip="Undo"
      disabled={not steps.history.can_undo()}
      on.click={steps.go_back()}
    >
      <Icon name={icons.undo_2}/>
    </button>
    <button
      class="ghost icon"
      aria-label="Redo"
      data-tip="Redo"
      disabled={not steps.history.can_redo()}
      on.click={steps.go_forward()}
    >
      <Icon name={icons.redo_2}/>
    </button>
    <button class="ghost icon" aria-label="Help" data-tip="Help" on.click={commands.show_help()}>
      <Icon name={icons.info}/>
    </button>
  </div>
}
