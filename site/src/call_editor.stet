// The figures of a round, and the buttons that add to them.
import icons { Icon }
import extra/sortable { Sortable }
import ./caller
import ./diagram { Diagram }
import ./figures { Figure }
import ./player
import ./sheet { Call, max_calls }

pub view CallEditor() {
  <section class="panel" aria-labelledby="calls-title" tabindex="-1">
    <header>
      <h2 id="calls-title">"Call the figures"</h2>
      <div class="commands">
        <button class="ghost small" disabled={not caller.can_undo} on.click={caller.undo_change()}>
          <Icon name={icons.undo_2}/>"Undo"
        </button>
        <button class="ghost small" disabled={not caller.can_redo} on.click={caller.redo_change()}>
          <Icon name={icons.redo_2}/>"Redo"
        </button>
        <button
          class="ghost small"
          disabled={caller.sheet.calls.is_empty()}
          on.click={caller.clear_calls()}
        >
          <Icon name={icons.eraser}/>"Clear"
        </button>
      </div>
    </header>
    <div class="figures" role="group" aria-label="Figures to call">
      // A full sheet ignores a call. `disabled` would keep the keyboard from the descriptions too.
      for figure in Figure.all {
        <button
          aria-label="Call {figure.title}"
          data-tip={figure.description}
          aria-disabled={caller.sheet.is_full()}
          on.click={caller.call(figure)}
        >
          <Diagram figure={figure}/>{figure.title}
        </button>
      }
    </div>
    <Descriptions/>
    <Round/>
  </section>
}

// A touch screen shows no tooltips.
view Descriptions() {
  <details>
    <summary>"What does each figure do?"</summary>
    <ul class="descriptions">
      for figure in Figure.all {
        <li>
          <Diagram figure={figure}/>
          <div><strong>{figure.title}</strong><p class="muted">{figure.description}</p></div>
        </li>
      }
    </ul>
  </details>
}

view Round() {
  <div class="round">
    <p class="hint">
      if caller.sheet.calls.is_empty() {
        "The round is empty. Pick a figure above to begin."
      } else if caller.sheet.is_full() {
        "A round holds {max_calls} figures. Remove one to call another."
      } else {
        "Every round goes like this. Drag to reorder."
      }
    </p>
    <Sortable
      class="calls"
      items={caller.sheet.calls}
      id={call => call.id}
      name={call => "{call.figure.title}"}
      label="The round"
      flow={:across}
      on.move={caller.move_call(value)}
    >
      view row(call) { <CallChip call={call}/> }
    </Sortable>
  </div>
}

view CallChip(call: Call) {
  live is_current = caller.sheet.calls.get(player.phrase.step) == call

  <span
    class="call"
    class.stumble={@is_current and player.phrase.way() is :reversed}
    aria-current={if @is_current { "step" }}
  >
    {call.figure.title}
  </span>
  <button
    class="ghost icon small"
    aria-label="Remove {call.figure.title}"
    on.click={caller.remove_call(call.id)}
  >
    <Icon name={icons.x}/>
  </button>
}
