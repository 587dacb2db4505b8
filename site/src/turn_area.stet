// Goes around the form that the bus is waiting for. On a phone that's a long way down, so a button
// leads to it whenever it's out of sight. Neither is told its owner's role.
import browser
import icons { Icon }

pub view TurnArea(label: Str, children: view()) {
  var is_in_sight = false

  fn watch(element: HTMLElement) {
    // A sliver at the edge of the screen doesn't count.
    IntersectionObserver(
      entries => @is_in_sight = entries.last()?.is_intersecting == true,
      root_margin: "-80px 0px",
    ).observe(element)
  }

  // Notices are at the top of the screen, so the form goes to its foot.
  fn lead_the_way() {
    if document.get_element_by_id("turn") is some(area) { area.scroll_into_view(block: :end) }
    Window.focus("turn")
  }

  <div id="turn" class="stack" tabindex="-1" on.mount={watch(element)}>children()</div>
  if not @is_in_sight {
    <button class="primary to-turn" on.click={lead_the_way()}>
      <Icon name={icons.hand}/>{label}
    </button>
  }
}
