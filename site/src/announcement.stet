// The words under the floor, which say what's happening on it.
import ./caller
import ./dance { Ending }
import ./figures { head }
import ./guests
import ./phrases { Phrase }
import ./player
import ./ring { Ring }
import ./tunes { Tune }

pub view Announcement() {
  // A screen reader would talk over the music, so it's told only while the dance stands still.
  <div class="announcement" aria-live={if player.is_moving { "off" } else { "polite" }}>
    <p class="headline" class.stumble={player.phrase.way() is :reversed}>
      {headline(player.phrase, caller.sheet.tune)}
    </p>
    <p class="detail">
      {detail(player.phrase, caller.ending, caller.charted(player.phrase.round))}
    </p>
  </div>
}

fn headline(phrase: Phrase, tune: Tune) -> Text {
  match phrase.part {
    :figure(figure, :as_called) => "{figure.title}!"
    :figure(figure, :reversed) =>
      "{figure.title}, reversed by {guests.name(phrase.ring.guests[head])}!"
    :song => song_headline(phrase, tune)
    :bow => "Everybody's home. Take a bow!"
  }
}

fn song_headline(song: Phrase, tune: Tune) -> Str {
  proved require song.part is :song

  // These words come in the round that the forecast gives, and in no other.
  claim (result == "Homecoming!") == (song.dance.homecoming() == song.round)

  // The words agree with what's heard, so the opening melody is never called reshuffled.
  claim (result == "The right tune, the wrong places")
    == (song.round > 0
      and song.dance.homecoming() != song.round
      and song.ring.notes(tune) == Ring.opening(song.ring.size).notes(tune))

  if song.round == 0 { return "The opening melody" }
  if song.is_homecoming() { return "Homecoming!" }
  if song.ring.sings_opening_melody(tune) { return "The right tune, the wrong places" }
  if song.ring.is_everybody_in_place() { return "The right places, the wrong way round" }
  "The tune, reshuffled"
}

fn detail(phrase: Phrase, ending: Ending, original: Int) -> Text {
  if phrase.round == 0 { return "Each guest sings as the spotlight reaches them." }
  ring = phrase.ring
  total = if ending is :home(rounds) { " of {rounds.with_commas()}" } else { "" }
  same = if original == phrase.round { "" } else { ", same as round {original.with_commas()}" }
  in_place = ring.guests.count(guest => ring.guests[guest] == guest)
  "Round {phrase.round.with_commas()}{total}{same} · {in_place} of {ring.size} in place · spotlight {ring.direction.name}"
}
