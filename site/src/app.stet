// A planner of rooms and buses for a group of pilgrims, drawn as a web of ties.
import icons { Icon }
import widgets/dialog
import widgets/shortcuts
import widgets/tabs
import widgets/toasts
import widgets/tooltips
import ./board/board { Stage }
import ./board/hand
import ./dialogs/asking
import ./dialogs/dialogs { Dialogs }
import ./edits
import ./focus { Screen }
import ./paper/directory { Directory }
import ./paper/lists { Lists }
import ./panel/panel { SidePanel }
import ./rules/arranging
import ./store

// Nothing throws a whole trip away without asking.
claim before edits.replace_trip(_) { dialog.confirm returned true }

// Nor does anything say that the agent has agreed to take someone out, unless they've said yes.
claim before arranging.arrange(agreed: losses) { losses.is_empty() or dialog.confirm returned true }

type Action = undo | redo | escape | print

live commands: List<shortcuts.Command<Action>> = [
  shortcuts.Command { id: :undo, label: "Undo", keys: "mod+z" },
  shortcuts.Command { id: :redo, label: "Redo", keys: "mod+shift+z" },
  shortcuts.Command { id: :escape, label: "Let go", keys: "escape" },
  shortcuts.Command { id: :print, label: "Print the lists", keys: "mod+p" },
]

fn run(command: Action) {
  match command {
    :undo => store.undo_step()
    :redo => store.redo_step()
    :print => lists.print()
    :escape => hand.escape()
  }
}

view Page() {
  var listener = shortcuts.Listener()

  // While the store is catching up, `on.keydown` stops keys, and `.catching-up` in style.css stops
  // clicks.
  <div
    class="app"
    class.catching-up={store.is_catching_up}
    on.keydown={
      if store.is_catching_up { return event.prevent_default() }
      if @listener.press(event, @commands) is some(command) { run(command) }
    }
  >
    <TopBar/>
    if store.is_unreadable {
      <p class="alert warning">
        "The trip that was saved here can't be read, so this is the example."
      </p>
    }
    <main>
      <tabs.Panel id="screens" class="desk">
        if focus.screen == :lists {
          <Lists/>
        } else if focus.screen == :travelers {
          <Directory/>
        } else {
          <Stage/>
          <SidePanel/>
        }
      </tabs.Panel>
    </main>
    <Dialogs/>
    <dialog.ConfirmDialog/>
    <toasts.ToastList/>
    <tooltips.Tooltips/>
  </div>
}

view TopBar() {
  <header class="top">
    <span class="logo"><Icon name={icons.moon_star}/></span>
    <hgroup><p>"Pilgrim Travel Groups"</p><h1>{store.trip.name}</h1></hgroup>
    <tabs.Tabs
      id="screens"
      aria-label="Screens"
      items={Screen.all}
      selected={focus.screen}
      on.select={focus.show(value)}
    >
      view label(screen) { {screen.label} }
    </tabs.Tabs>
    <div class="top-buttons">
      <button
        class="ghost icon"
        aria-label="Undo"
        data-tip="Undo"
        disabled={not store.can_undo}
        on.click={run(:undo)}
      >
        <Icon name={icons.undo_2}/>
      </button>
      <button
        class="ghost icon"
        aria-label="Redo"
        data-tip="Redo"
        disabled={not store.can_redo}
        on.click={run(:redo)}
      >
        <Icon name={icons.redo_2}/>
      </button>
      <button class="ghost" aria-label="Rules" on.click={asking.ask(:rules)}>
        <Icon name={icons.scale}/><span class="wide-only">"Rules"</span>
      </button>
      <button class="ghost" aria-label="Trip" on.click={asking.ask(:trip)}>
        <Icon name={icons.folder}/><span class="wide-only">"Trip"</span>
      </button>
    </div>
  </header>
}
