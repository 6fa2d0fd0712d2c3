// On a narrow screen the chart scrolls sideways, and this keeps its cursor in view.
import page

// review.css gives the whole chart room in such a window, however low it is.
const wide_window = "(min-width: 68rem)"

// How many pixels of the chart's width are out of view.
fn hidden_width() -> F64? {
  (try page.rect(".chart")).width - (try page.rect("#chart-scroller")).width
}

pub fn is_all_in_view() -> Bool { hidden_width() is some(hidden) and hidden < 1.0 }

// The cursor is at `tick`, which is `share` of the way along the chart.
pub view Scroller(tick: Int, share: F64, stays_still: Bool, children: view()) {
  var window_width = Window.size().0

  // The height is left out, since a phone changes that whenever its address bar slides away.
  task follow_window {
    loop {
      await Window.wait_for(["resize"])
      @window_width = Window.size().0
    }
  }

  task follow_cursor {
    restart on tick, @window_width

    if stays_still or Window.matches_media(wide_window) { return }
    await next_draw()
    hidden = hidden_width() else return
    Window.scroll("chart-scroller", (hidden * share).to_int_clamped(), 0)
  }

  <div id="chart-scroller" class="scroller">children()</div>
}
