// The controls that choose two snapshots.
import widgets/range_slider { Range }
import ./calendar { Span, Week, day_name, first_week }
import ./company { newest_week }

pub view SnapshotPicker(span: Span, on.pick: Span) {
  live first = first_week(span.quarter())
  live last = newest_week(span.quarter())

  // The slider has to be tied to a var, which follows the span when something else changes that.
  var thumbs = Range { low: span.from, high: span.to }

  task follow_span {
    restart on span

    @thumbs = Range { low: span.from, high: span.to }
  }

  <div class="picker">
    <WeekSelect
      label="From"
      week={span.from}
      first={@first}
      last={@last}
      on.pick={on.pick(span.starting(value))}
    />
    <div class="timeline">
      <range_slider.Slider
        aria-label="Snapshots"
        low_label="Earlier snapshot"
        high_label="Later snapshot"
        min={@first}
        max={@last}
        value={edit @thumbs}
        on.input={on.pick(Span { from: @thumbs.low, to: @thumbs.high })}
      />
      <ol aria-hidden="true">
        for week in @first..=@last {
          <li class.chosen={week == span.from or week == span.to}><span>{day_name(week)}</span></li>
        }
      </ol>
    </div>
    <WeekSelect
      label="To"
      week={span.to}
      first={@first}
      last={@last}
      on.pick={on.pick(span.ending(value))}
    />
  </div>
}

view WeekSelect(label: Str, week: Week, first: Week, last: Week, on.pick: Week) {
  <label>
    {label}
    <select value={week} on.change={on.pick(value)}>
      for choice in first..=last { <option value="{choice}">{day_name(choice)}</option> }
    </select>
  </label>
}
