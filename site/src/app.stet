import widgets/toasts { ToastList }
import widgets/tooltips { Tooltips }
import ./announcement { Announcement }
import ./call_editor { CallEditor }
import ./chart { Chart }
import ./dance_card { DanceCard }
import ./floor { Floor }
import ./forecast { Forecast }
import ./guest_editor { GuestEditor }
import ./synth { Speaker, Synth }
import ./toolbar { Toolbar }
import ./transport { Transport }
import ./way_home { WayHome }

with Speaker = Synth {}

view Page() {
  <main>
    <header>
      <hgroup>
        <h1>"Circle Dance " <em>"With Left Feet"</em></h1>
        <p>
          "Every guest carries one note. Call the figures, and hear the tune reshuffle until everybody gets home."
        </p>
      </hgroup>
      <Toolbar/>
    </header>
    <section class="stage" aria-label="The dance">
      <Floor/>
      <Announcement/>
      <Transport/>
    </section>
    <div class="desk">
      <Forecast/>
      <CallEditor/>
      <GuestEditor/>
    </div>
    <WayHome/>
    <Chart/>
    <DanceCard/>
    <Tooltips popup_class="tip"/>
    <ToastList/>
  </main>
}
