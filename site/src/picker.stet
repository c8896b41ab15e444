// The controls that choose two snapshots.
import widgets/range_slider { Range }
import ./calendar { Span, Week, day_name, week_zero }
import ./periods { newest_snapshot }

pub view SnapshotPicker(span: Span, on.pick: Span) {
  live first = week_zero(span.quarter)
  live last = newest_snapshot(span.quarter).week()

  // The slider has to be tied to a var, which follows the span when something else changes that.
  var thumbs = thumbs_of(span)

  task follow_span {
    restart on span

    @thumbs = thumbs_of(span)
  }

  <div class="picker">
    <WeekSelect
      label="From"
      week={span.from}
      first={@first}
      last={@last}
      on.pick={on.pick(span.starting(value))}
    />
    <div class="timeline">
      <range_slider.Slider
        aria-label="Snapshots"
        low_label="Earlier snapshot, {day_name(span.from)}"
        high_label="Later snapshot, {day_name(span.to)}"
        min={0}
        max={@last - @first}
        value={edit @thumbs}
        on.input={on.pick(Span { ..span, from: @first + @thumbs.low, to: @first + @thumbs.high })}
      />
      <ol aria-hidden="true">
        for week in @first..=@last {
          <li class.chosen={week == span.from or week == span.to}><span>{day_name(week)}</span></li>
        }
      </ol>
    </div>
    <WeekSelect
      label="To"
      week={span.to}
      first={@first}
      last={@last}
      on.pick={on.pick(span.ending(value))}
    />
  </div>
}

// A screen reader says a thumb's value after its date, so that's the week's number in its quarter.
fn thumbs_of(span: Span) -> Range {
  Range { low: span.earlier().number, high: span.later().number }
}

view WeekSelect(label: Str, week: Week, first: Week, last: Week, on.pick: Week) {
  <label>
    {label}
    <select value={week} on.change={on.pick(value)}>
      for choice in first..=last { <option value="{choice}">{day_name(choice)}</option> }
    </select>
  </label>
}
