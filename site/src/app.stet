import icons { Icon }
import widgets/dialog
import widgets/menus
import widgets/shortcuts { Command }
import widgets/tabs
import widgets/toasts
import widgets/tooltips
import ./application/application { Application }
import ./application/petition_sheet { PetitionSheet }
import ./details { Details }
import ./draft
import ./map/editor { Editor }
import ./panels/barricades { Barricades }
import ./panels/doors { Doors }
import ./panels/doorstep { Doorstep }
import ./panels/meter { Meter }
import ./panels/signatures { Signatures }
import ./press
import ./reset
import ./sections { Section }

type Shortcut = undo | redo | cancel_drag

const commands: List<Command<Shortcut>> = [
  Command { id: :undo, label: "Undo", keys: "mod+z" },
  Command { id: :redo, label: "Redo", keys: "mod+shift+z" },
  Command { id: :cancel_drag, label: "Put the barricade back", keys: "escape" },
]

fn run(shortcut: Shortcut) {
  match shortcut {
    :undo => draft.step_back()
    :redo => draft.step_forward()
    :cancel_drag => press.cancel()
  }
}

view Page() {
  var listener = shortcuts.Listener()

  <div
    id="top"
    class="page"
    on.keydown={if @listener.press(event, commands) is some(id) { run(id) }}
  >
    <Masthead/>
    if draft.is_unreadable { <Unreadable work="barricades and signatures"/> }
    if details.is_unreadable { <Unreadable work="party details"/> }
    <main><tabs.Panel id="sections"><OpenSection/></tabs.Panel></main>
    <Doorstep/>
    <dialog.ConfirmDialog/>
    <toasts.ToastList/>
    <tooltips.Tooltips/>
  </div>
}

view Unreadable(work: Str) {
  <p class="alert warning unreadable" role="alert">
    "Your saved {work} couldn't be read, so you're starting without them."
  </p>
}

view OpenSection() {
  if sections.current == :application {
    <Application/>
    return
  }

  has_sheet = sections.current == :doors and draft.sheet_lacks.is_empty()

  <div class="workspace" class.screen-only={has_sheet}>
    <Editor/>
    <div class="stack" class.before-map={sections.current != :barricades}>
      <Meter/>
      match sections.current {
        :barricades => <Barricades/>
        :party => <Details to_sign_again={draft.tally.to_sign_again.size}/>
        :signatures => <Signatures/>
        :doors => <Doors/>
        :application => {}
      }
      if reset.has_work and sections.next is some(next) {
        <button class="ghost next" on.click={sections.go_to(next)}>
          "Next: {next.title}"<Icon name={icons.arrow_right}/>
        </button>
      }
    </div>
  </div>
  if has_sheet { <PetitionSheet/> }
}

view Masthead() {
  <header>
    <hgroup>
      <h1>"Block Party Permit"</h1>
      <p>"Larkfield Town Council"</p>
    </hgroup>
    <tabs.Tabs
      id="sections"
      class="sections"
      aria-label="Parts of the form"
      items={Section.all}
      selected={sections.current}
      on.select={sections.open(value)}
    >
      view label(section) { {section.title} }
    </tabs.Tabs>
    <div class="tools">
      <button
        class="ghost icon"
        aria-label="Undo"
        data-tip="Undo"
        disabled={not draft.can_undo}
        on.click={draft.step_back()}
      >
        <Icon name={icons.undo_2}/>
      </button>
      <button
        class="ghost icon"
        aria-label="Redo"
        data-tip="Redo"
        disabled={not draft.can_redo}
        on.click={draft.step_forward()}
      >
        <Icon name={icons.redo_2}/>
      </button>
      <menus.Menu class="ghost icon" aria-label="More">
        view label() { <Icon name={icons.ellipsis}/> }
        <menus.MenuItem on.click={reset.show_example()}>"Show an example"</menus.MenuItem>
        <menus.MenuItem on.click={reset.start_over()}>"Start over"</menus.MenuItem>
      </menus.Menu>
    </div>
  </header>
}
