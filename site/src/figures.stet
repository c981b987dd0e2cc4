// The three numbers that sum up a night.
import ../../share/clock
import ../../share/coverage { Coverage }
import ./pictures { Picture }

// While a change is being tried out, `saved_figures` are those of the night as it stands.
pub view Figures(picture: Picture, figures: Coverage, saved_figures: Coverage? = none) {
  <dl class="stats figures">
    <div>
      <dt>"Longest gap"</dt>
      <dd>{clock.length(figures.longest_minutes())}</dd>
      if saved_figures is some(before) {
        <Was
          now={figures.longest_minutes()}
          before={before.longest_minutes()}
          text={clock.length(before.longest_minutes())}
        />
      } else if figures.longest is some(gap) {
        <dd>"Marker {gap.marker}, {gap.span.label()}"</dd>
      }
    </div>
    <div>
      <dt>"Markers over the limit"</dt>
      <dd>"{figures.markers_over} of {picture.beach.marker_count()}"</dd>
      if saved_figures is some(before) {
        <Was now={figures.markers_over} before={before.markers_over} text="{before.markers_over}"/>
      } else {
        <dd>"The limit is {clock.length(picture.terms.limit)}"</dd>
      }
    </div>
    <div>
      <dt>"Time over the limit"</dt>
      <dd>{clock.length(figures.minutes_over)}</dd>
      if saved_figures is some(before) {
        <Was
          now={figures.minutes_over}
          before={before.minutes_over}
          text={clock.length(before.minutes_over)}
        />
      } else {
        <dd>"All markers added up"</dd>
      }
    </div>
  </dl>
}

view Was(now: Int, before: Int, text: Str) {
  if now < before {
    <dd class="success">"Down from {text}"</dd>
  } else if now > before {
    <dd class="danger">"Up from {text}"</dd>
  } else {
    <dd>"No change"</dd>
  }
}
