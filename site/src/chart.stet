// The chart of routes, which wraps like the lines of a score and shows a page of rounds at a time.
import extra/data_table/pagination { Pagination }
import ./caller
import ./following { FollowButtons }
import ./player
import ./round_chart { RoundChart }

const rounds_on_page = 12

// Pages are numbered from 1.
fn page_of(round: Int) -> Int { round / rounds_on_page + 1 }

live last_round = match caller.ending {
  :no_figures => 0
  :home(round) => round
  :lost(found) => found.last
}

live page_count = page_of(@last_round)

var browsed_page: Int? = none
live danced_page = page_of(caller.charted(player.latest_round))
live wanted_page = @browsed_page else @danced_page
live shown_page = min(@wanted_page, @page_count)

task keep_up_with_the_dance {
  restart on @danced_page, caller.dance

  @browsed_page = none
}

pub view Chart() {
  <section class="panel" aria-labelledby="routes-title">
    <header>
      <h2 id="routes-title">"Everybody's route"</h2>
      <p class="muted">
        "Each row is a place, with the head on top. A red band is a reversed figure. Pick a round to hear its melody."
      </p>
    </header>
    <FollowButtons/>
    <Pager label="Pages, above the rounds"/>
    <div class="rounds" style.--figures={caller.sheet.calls.size}>
      for round in (@shown_page - 1) * rounds_on_page..@shown_page * rounds_on_page
          if round <= @last_round {
        <RoundChart round={round}/>
      }
    </div>
    <Pager label="Pages, below the rounds"/>
  </section>
}

view Pager(label: Str) {
  if @page_count > 1 {
    <Pagination
      page={@shown_page}
      page_count={@page_count}
      label={label}
      on.change={@browsed_page = value}
    />
  }
}
