// Text that follows what's chosen keeps room for its longest wording. If it could gain a line, it
// would push the bars down, and a second click would land on another.
import ./deals { Owner }
import ./fates { Detail }
import ./filters { Filter }
import ./flow { Part, Sink, Source }

// No choice of bars takes more lines to name than one of these. They have the longest stage and
// postponements, and every salesperson, since a shorter name can break at a worse place.
pub const fullest_filters: List<Filter> =
  Owner.all.map(owner => Filter { owner, stage: :discovery, delays: :often })

// The same for the flow chart's parts.
pub const fullest_parts: List<Part> = Source.all.flat_map(source => {
  Sink.all.map(sink => Part { source, sink }) + Detail.all.map(detail => Part { source, detail })
})

// Shows nothing, and is as large as the largest of the texts, in whatever font and width it's
// given. Put it beside the real text, in an element with the class "layers".
pub view Room(texts: List<Text>) {
  <span class="layers unseen">
    for text in Set.of(texts) { <span>{text}</span> }
  </span>
}
