import icons { Icon }
import ../focus

// The title of a panel that's about a selection, with a button that goes back to the overview.
pub view Heading(children: view()) {
  <header>
    <h2>children()</h2>
    <button class="small" on.click={focus.select(:nothing)}>
      <Icon name={icons.check}/>"Done"
    </button>
  </header>
}
