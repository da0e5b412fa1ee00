import site
import widgets/dialog
import widgets/shortcuts { Command }
import ./refusals
import ./state
import ./views/advice_panel { AdvicePanel }
import ./views/bag_tables { ByCourse, ByStretch }
import ./views/bags_form { BagsForm }
import ./views/crew_panel { CrewPanel }
import ./views/cross_section { CrossSection }
import ./views/ground_form { GroundForm }
import ./views/loss_notice { LossNotice }
import ./views/page_toasts { PageToasts }
import ./views/pinned_verdict { PinnedVerdict }
import ./views/record_buttons { RecordButtons }
import ./views/side_view { SideView }
import ./views/toolbar { ExampleNotice, Toolbar }
import ./views/verdict { Verdict }
import ./views/water_form { WaterForm }
import ./words { say }

// The network is often the first thing that a flood takes, so the page opens without one.
const config = site.Config {
  base: "./",
  offline: site.Offline { routes: ["", "index.html", "index.ur.html"], files: ["icon.svg"] },
}

type Shortcut = undo | redo

view Page() {
  var listener = shortcuts.Listener()
  live commands = [
    Command { id: Shortcut.undo, label: say(:undo), keys: "mod+z" },
    Command { id: Shortcut.redo, label: say(:redo), keys: "mod+shift+z" },
  ]

  <div
    class="page"
    class.has-refusal={refusals.has_any}
    on.keydown={if @listener.press(event, @commands) is some(shortcut) { run(shortcut) }}
  >
    <header class="masthead">
      <hgroup>
        <h1>{say(:title)}</h1>
        <p>{say(:tagline)}</p>
      </hgroup>
      <ExampleNotice/>
      <Toolbar/>
    </header>
    <main>
      <div class="answer">
        <Verdict/>
        <RecordButtons/>
        <SideView/>
        <div class="pair"><AdvicePanel/><CrossSection/></div>
      </div>
      <div class="entries" id="entries"><WaterForm/><GroundForm/><BagsForm/></div>
      <div class="helpers"><CrewPanel/></div>
      <div class="tables"><ByStretch/><ByCourse/></div>
      <div class="over-everything"><PinnedVerdict/></div>
    </main>
    <dialog.ConfirmDialog/>
    <LossNotice/>
    <PageToasts shows_buttons={state.can_undo_loss}/>
  </div>
}

fn run(shortcut: Shortcut) {
  match shortcut {
    :undo => state.step_back()
    :redo => state.step_forward()
  }
}
