// The dares that this caller has met, which the browser remembers.
import icons { Icon }
import json { Json }
import storage
import widgets/toasts
import ./dares { Dare }
import ./sheet { Sheet }

// `met` has the dares' names.
data Stamps { met: List<Text> = [] }
Stamps is Json

live stamps = storage.slot("dance-card", Stamps {})

fn is_stamped(dare: Dare) -> Bool { @stamps.value.met.has(dare.name) }

pub fn stamp(sheet: Sheet) {
  for dare in dares.met_by(sheet.dance(), sheet.tune) {
    if is_stamped(dare) { continue }
    @stamps.change(it => it.met.push(dare.name))
    toasts.show("Stamped on your dance card: {dare.title}", kind: :success)
  }
}

pub view DanceCard() {
  <section class="panel" aria-labelledby="dares-title">
    <header>
      <h2 id="dares-title">"Your dance card"</h2>
      <p class="muted">"{Dare.all.count(dare => is_stamped(dare))} of {Dare.all.size} dares met"</p>
    </header>
    <ul>
      for dare in Dare.all {
        <li class.stamped={is_stamped(dare)}>
          <span
            class="stamp"
            role="img"
            aria-label={if is_stamped(dare) { "Met" } else { "Not met" }}
          >
            <Icon name={if is_stamped(dare) { icons.check } else { icons.footprints }}/>
          </span>
          <div><strong>{dare.title}</strong><p class="muted">{dare.goal}</p></div>
        </li>
      }
    </ul>
  </section>
}
