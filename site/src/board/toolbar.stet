// The tools above the board.
import icons { Icon }
import ../dialogs/asking
import ../edits
import ../focus { Tool }
import ../rules/web { Space }
import ./hand

pub view Toolbar() {
  live spaces: List<Space> = if focus.screen.space is some(space) { [space] } else { Space.all }

  <div class="tools">
    for space in @spaces {
      <div class="kit {space.name}" role="group" aria-label="{space.title} tools">
        <b>{space.title}</b>
        for tool in Tool.all { <ToolButton space={space} tool={tool}/> }
      </div>
    }
    <div class="adders"><Adders/></div>
  </div>
}

view Adders() {
  if focus.screen.space is some(space) {
    <button class="small" on.click={asking.ask(:new_places(focus.venue_for(space)))}>
      <Icon name={icons.plus}/>"Add {space.plural}"
    </button>
  } else {
    <button class="small" data-tip="Redraw the web with short ties" on.click={edits.tidy()}>
      <Icon name={icons.wand_sparkles}/>"Tidy"
    </button>
    <button class="small" aria-label="Add a traveler" on.click={asking.ask(:new_traveler(none))}>
      <Icon name={icons.plus}/>"Traveler"
    </button>
    <button class="small" on.click={asking.ask(:roster)}>
      <Icon name={icons.clipboard_list}/>"Paste a list"
    </button>
  }
}

view ToolButton(space: Space, tool: Tool) {
  <button
    class="ghost small"
    aria-label="{space.title} tool: {tool.label}"
    aria-pressed={focus.space == space and focus.tool == tool}
    on.click={hand.take_up(tool, space)}
  >
    if tool.need is some(need) {
      <span class="sample {need.name}"></span>
    } else {
      <Icon name={icons.lasso}/>
    }
    {tool.label}
  </button>
}
