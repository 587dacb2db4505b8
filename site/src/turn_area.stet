// Goes around the form that the bus is waiting for. On a phone that's a long way down, so a button
// leads to it whenever it's out of sight. Neither is told its owner's role.
import browser
import icons { Icon }

// With `needs_peek`, there's no form until the ticket is turned over, so the button leads there.
pub view TurnArea(label: Str, needs_peek: Bool, children: view()) {
  var is_in_sight = false

  fn watch(element: HTMLElement) {
    // A sliver at the edge of the screen doesn't count.
    IntersectionObserver(
      entries => @is_in_sight = entries.last()?.is_intersecting == true,
      root_margin: "-80px 0px",
    ).observe(element)
  }

  fn lead_the_way() {
    target = if needs_peek { "peek" } else { "turn" }
    Window.scroll_into_view(target)
    Window.focus(target)
  }

  <div id="turn" class="stack" tabindex="-1" on.mount={watch(element)}>children()</div>
  if needs_peek or not @is_in_sight {
    <button class="primary to-turn" on.click={lead_the_way()}>
      <Icon name={icons.hand}/>{label}
    </button>
  }
}
