// The three tools, and the soap that two of them use.
import icons { Icon }
import ../game
import ../hand { Tool }
import ../ride/blowing { tap_price }
import ../ride/soap { full_bucket }

pub view Toolbox() {
  live drops = game.ride.soap.drops

  <div class="tools" role="group" aria-label="Tools">
    <ToolButton tool={:blow}><Icon name={icons.bubbles}/></ToolButton>
    <ToolButton tool={:pop}><Icon name={icons.pin}/></ToolButton>
    <ToolButton tool={:rewet}><Icon name={icons.droplets}/></ToolButton>
  </div>
  <label class="soap" class.low={@drops < tap_price}>
    "Soap"
    <progress max="100" value={@drops * 100 / full_bucket}></progress>
  </label>
  <p class="hint muted">{hand.tool.hint}</p>
}

// The focus goes back to the pool, so that Space uses the tool.
fn pick(tool: Tool) {
  hand.choose(tool)
  Window.focus("pool")
}

view ToolButton(tool: Tool, children: view()) {
  <button
    class="plain"
    aria-label={tool.label}
    aria-pressed={hand.tool == tool}
    on.click={pick(tool)}
  >
    children()
    {tool.label}
    <kbd aria-hidden="true">{Int(tool) + 1}</kbd>
  </button>
}
